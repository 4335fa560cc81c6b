// A band of a core, with its label. Pointing at it or choosing it lights up its slide.
import ../rules/rack { Letter, SeaNumber }
import ./reading { Label }
import ./station { Choice }

// `letter` is its core's, or none in today's core, and `place` counts from the top.
pub view BandLabel(label: Label, sea: SeaNumber, letter: Letter?, place: Int) {
  live choice = Choice { sea, slide: label.slide, letter }
  live label_id: HtmlName = "label-{letter.map(it => Int(it) + 1) else 0}-{place}"

  <button
    class="band plain"
    class.kept={letter is not none}
    class.dimmed={station.is_dimmed(sea, label.slide)}
    aria-label="{label.title}: {label.detail}"
    aria-pressed={station.pinned == @choice}
    style.bottom="{label.bottom}%"
    style.height="{label.height}%"
    on.pointerenter={station.preview(@choice)}
    on.pointerleave={station.preview(none)}
    on.click={
      station.toggle_pin(@choice)
      if letter is not none { Window.scroll_into_view(@label_id) }
    }
  >
    <span id={@label_id}><strong>{label.title}</strong>" "<small>{label.detail}</small></span>
  </button>
}
