// A band of a core, with its label. Pointing at it or choosing it lights up its slide.
import ../rules/rack { SeaNumber }
import ./reading { Label }
import ./station { Choice, Source }

// `place` counts from the top of its core.
pub view BandLabel(label: Label, sea: SeaNumber, source: Source, place: Int) {
  live choice = Choice { sea, slide: label.slide, source }
  live core_number = if source is :kept(letter) { Int(letter) + 1 } else { 0 }
  live label_id: HtmlName = "label-{@core_number}-{place}"

  <button
    class="band plain"
    class.kept={source is :kept(_)}
    class.dimmed={station.is_dimmed(sea, label.slide)}
    aria-label="{label.title}: {label.detail}"
    aria-pressed={station.pinned == @choice}
    style.bottom="{label.bottom}%"
    style.height="{label.height}%"
    on.pointerenter={station.preview(@choice)}
    on.pointerleave={station.end_preview()}
    on.click={
      station.toggle_pin(@choice)
      if source is :kept(_) { Window.scroll_into_view(@label_id) }
    }
  >
    <span id={@label_id}><strong>{label.title}</strong>" "<small>{label.detail}</small></span>
  </button>
}
