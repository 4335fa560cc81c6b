// What tests share for running a sea without the page.
import vectors { vec2 }
import ../rules/grains { Tally }
import ./survey { Survey }

// The first sea, with the page's starting mix.
pub fn first_survey() -> Survey {
  var survey = Survey(1)
  survey.mix = Tally { gravel: 3, sand: 6, mud: 6 }
  survey
}

pub fn after_poke(seconds: F64) -> Survey {
  var survey = first_survey()
  survey.obey(:poke_shelf)
  survey.advance(seconds)
  survey
}

pub fn pour_over_floor(edit survey: Survey, x: F64, seconds: F64) {
  survey.obey(:press(vec2(x, survey.sea.terrain.floor_at(x) - 4.0)))
  survey.advance(seconds)
  survey.obey(:release)
}

pub fn click_floor(edit survey: Survey, x: F64) {
  survey.obey(:press(vec2(x, survey.sea.terrain.floor_at(x))))
  survey.obey(:release)
}
