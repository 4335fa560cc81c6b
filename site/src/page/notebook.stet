// The note in the corner of the sea, which tells the story of the band that's chosen.
import ../rules/core { Core }
import ../rules/sediment { SlideNumber }
import ../sea/slide { Slide }
import ./reading { distance, labels_for }
import ./report { Report }
import ./station

pub view Notebook(report: Report) {
  <div class="notebook" role="status">
    if station.spotlight is some(spotlight) {
      if report.slides.first_where(slide => slide.number == spotlight.slide) is some(slide) {
        <SlideStory slide={slide}/>
      } else {
        <h2>"Poured from the ship"</h2>
        <p>"These grains weren't laid by any slide."</p>
      }
      <p>"In this core: {remains(report.core, spotlight.slide)}."</p>
    }
  </div>
}

view SlideStory(slide: Slide) {
  (gravel, sand, mud) = (slide.released.gravel, slide.released.sand, slide.released.mud)
  load = "{gravel.with_commas()} grains of gravel, {sand.with_commas()} of sand and {mud.with_commas()} of mud"

  <h2>"Slide {slide.number}"</h2>
  if slide.began is some(time) {
    <p>
      "It broke loose at {clock(time)}, {distance(slide.x)} out, with {load}. " "On its way it scoured up {slide.scoured.with_commas()}."
    </p>
  } else {
    <p>"It ran before the ship came, and left {load}."</p>
  }
}

fn remains(core: Core, slide: SlideNumber?) -> Text {
  details = labels_for(core).filter(label => label.slide == slide).map(label => label.detail)
  if details.is_empty() { "nothing" } else { details.join(", over ") }
}

fn clock(time: F64) -> Text {
  seconds = time.to_int_clamped()
  "{seconds / 60}:{(seconds % 60).zero_pad(2)}"
}

expect clock(65.9) == "1:05"
