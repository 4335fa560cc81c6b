// What the page says about the sea, which is brought up to date several times a second.
import ../rules/core { Core }
import ../rules/sediment { Census }
import ../sea/phase { Phase, phase_of }
import ../sea/slide { Slide }
import ../sea/survey { Survey, Touch, hauling_seconds }

// `touch` is what a press would do where the pointer is.
pub data Report {
  census: Census,
  touch: Touch,
  core: Core,
  is_hauling: Bool,
  slides: List<Slide>,
  phase: Phase,
}

pub fn Report.new(survey: Survey) -> Report {
  Report {
    census: survey.sea.sediment.census(),
    touch: survey.held else survey.touch_at(survey.pointer),
    core: Core(survey.sea.sediment, survey.core_site),
    is_hauling: survey.since_coring < hauling_seconds,
    slides: survey.sea.slides,
    phase: phase_of(survey.sea),
  }
}
