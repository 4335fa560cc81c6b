// The note in the corner of the sea. It tells the story of the band that's chosen, or else says
// what's going on.
import browser
import ../rules/grains { Grain, Speed }
import ../rules/rack { SlideId }
import ../rules/sediment { SlideNumber }
import ../sea/phase { Phase }
import ../sea/slide { Slide }
import ./reading { clock, distance, remains, title_among_seas, title_of }
import ./report { Report }
import ./station

pub view Notebook(report: Report) {
  <div class="notebook">
    if station.choice is some(choice) {
      if station.record_of(choice) is some(slide) {
        <h2>
          {title_among_seas(
            SlideId { sea: choice.sea, number: slide.number },
            choice.sea != station.sea,
          )}
        </h2>
        <p>{story(slide)}</p>
      } else {
        <h2>"Poured from the ship"</h2>
        <p>"These grains weren't laid by any slide."</p>
      }
      if choice.source is :kept(letter) and station.rack.find(letter) is some(kept) {
        <BandList key={choice} text="In core {letter.title}: {remains(kept.core, choice.slide)}."/>
      } else {
        <BandList key={choice} text="In this core: {remains(report.core, choice.slide)}."/>
      }
    } else {
      <h2 aria-live="polite">{headline(report.phase, report.foremost)}</h2>
      <p>{commentary(report.phase)}</p>
    }
  </div>
}

// A list that's too long for its room scrolls. Only then does it take the pointer, which would
// otherwise go through to the sea, or the focus.
view BandList(text: Str) {
  var frame: HTMLElement? = none
  var is_long = false

  fn measure() {
    @is_long = @frame is some(box) and box.scroll_height > box.client_height
  }

  // Either the room or the list can change size.
  fn watch(part: HTMLElement) { ResizeObserver(_ => measure()).observe(part) }

  <div
    class="bands"
    class.long={@is_long}
    role="group"
    aria-label="List of bands"
    tabindex={if @is_long { some(0) } else { none }}
    on.mount={
      @frame = element
      watch(element)
    }
  >
    <p on.mount={watch(element)}>{text}</p>
  </div>
}

fn story(slide: Slide) -> Text {
  (gravel, sand, mud) = (slide.released.gravel, slide.released.sand, slide.released.mud)
  load = "{gravel.with_commas()} grains of gravel, {sand.with_commas()} of sand and {mud.with_commas()} of mud"

  time = slide.began else return "It ran before the ship came, and left {load}."
  lifted = "It broke loose at {clock(time)}, {distance(slide.x)} out, with {load}. "
    + "On its way it scoured up {slide.scoured.with_commas()}."
  if slide.swept == 0 { return lifted }
  "{lifted} It also swept up {slide.swept.with_noun("poured grain")}."
}

fn headline(phase: Phase, foremost: SlideNumber) -> Text {
  match phase {
    :loaded => "The shelf is loaded"
    :running(_) => "{title_of(foremost)} is running"
    :settling => "{title_of(foremost)} is settling"
    :quiet => "The water has cleared"
    :pouring => "The ship is pouring"
    :sinking => "The load is sinking"
    :full => "The water is full"
    :emptied => "The hold is empty"
  }
}

fn commentary(phase: Phase) -> Text {
  match phase {
    :loaded => "Click the heap to poke it loose. Cloudy water is heavier than the sea, so it will run downhill."
    :running(speed) => "It's doing {(F64(speed / 10) / 10.0).to_fixed(1)} m/s along the floor, which is {strength(speed)}."
    :settling =>
      "Gravel sinks fastest and mud slowest, so a bed is coarse at its base and fine on top."
    :quiet => "Click the floor to pull up a core, or hold in the water to pour another load."
    :pouring =>
      "Sand and gravel give a slide its weight. Mud hangs in the water, and drapes everything."
    :sinking => "Each size falls at its own rate, so the gravel lands first and the mud last."
    :full => "It can carry no more grains, so a poke or a load has to wait for some to land."
    :emptied =>
      "Every grain is in the sea now. Read the beds that they made, or start on a new sea."
  }
}

fn strength(speed: Speed) -> Text {
  match Grain.all.filter(grain => speed >= grain.scour_speed) {
    [] => "too slow to scour anything"
    [only] => "fast enough to scour {only.name}"
    [first, second] => "fast enough to scour {first.name} and {second.name}"
    else => "fast enough to scour even gravel"
  }
}

expect strength(109) == "too slow to scour anything"
expect strength(110) == "fast enough to scour sand"
expect strength(189) == "fast enough to scour sand and mud"
