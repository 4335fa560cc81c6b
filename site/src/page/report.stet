// What the page says about the sea, which is brought up to date several times a second.
import ../rules/sediment { Census }
import ../sea/survey { Survey, Touch }

// `touch` is what a press would do where the pointer is.
pub data Report { census: Census, touch: Touch }

pub fn Report.new(survey: Survey) -> Report {
  Report {
    census: survey.sea.sediment.census(),
    touch: survey.held else survey.touch_at(survey.pointer),
  }
}
