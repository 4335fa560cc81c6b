// What the page says about the sea, which is brought up to date several times a second.
import ../rules/core { Core, deposits_in }
import ../rules/grains { Grain }
import ../rules/rack { SeaNumber }
import ../rules/sediment { Census, SlideNumber, count_adrift, count_buried }
import ../sea/phase { Phase, phase_by }
import ../sea/slide { Slide }
import ../sea/survey { Survey, Touch, hauling_seconds }

// `touch` is what a press would do where the pointer is. `foremost` is the slide that a headline
// names. `floor` is the depth of each column's top.
pub data Report {
  sea: SeaNumber,
  census: Census,
  touch: Touch,
  time: F64,
  core: Core,
  is_hauling: Bool,
  slides: List<Slide>,
  spent: Set<SlideNumber>,
  phase: Phase,
  foremost: SlideNumber,
  floor: List<F64>,
}

pub fn Report.new(sea: SeaNumber, survey: Survey) -> Report {
  spec sediment = survey.sea.sediment
  claim result.sea == sea and result.census.aboard == sediment.hold
  claim every grain: Grain {
    result.census.adrift.of(grain) == count_adrift(sediment.motes, grain)
      and result.census.buried.of(grain) == count_buried(sediment.bed, grain)
  }

  // The core is the whole of the column that was chosen, as it is now.
  claim result.core.column == survey.core_site and identical(result.time, survey.sea.time)
  claim deposits_in(result.core.bands) == sediment.bed[survey.core_site]

  // Every band that names a slide has that slide's story to go with it.
  claim identical(result.slides, survey.sea.slides)
  claim every band in result.core.bands {
    if band.slide is some(number) { result.slides.get(number - 1)?.number == number }
  }

  claim every number: SlideNumber { result.spent.has(number) == survey.sea.is_spent(number) }
  claim survey.sea.is_foremost(result.foremost)

  standings = survey.sea.standings()
  Report {
    sea,
    census: survey.sea.sediment.census(),
    touch: survey.held else survey.touch_at(survey.pointer),
    time: survey.sea.time,
    core: Core(survey.sea.sediment, survey.core_site),
    is_hauling: survey.since_coring < hauling_seconds,
    slides: survey.sea.slides,
    spent: standings.spent,
    phase: phase_by(survey.sea, standings),
    foremost: standings.foremost,
    floor: survey.sea.terrain.floor,
  }
}
