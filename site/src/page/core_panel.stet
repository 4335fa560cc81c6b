// The core, with a label for each band. It follows its column as the sea changes.
import browser
import page
import ../picture/core_log { capacity }
import ../rules/core { Core }
import ../rules/rack { SeaNumber }
import ../rules/sediment { column_count }
import ./band_label { BandLabel }
import ./rack_panel { RackButtons }
import ./reading { distance, labels_for, thickness }
import ./ruler { Ruler }
import ./station

pub view CorePanel(sea: SeaNumber, core: Core, is_rising: Bool) {
  var height = 1.0

  task measure {
    await page.watch_rect(".well", box => @height = max(box?.height else 0.0, 1.0))
  }

  length = core.length()

  <section aria-label="Core">
    <h2>
      "Core from {distance(F64(core.column))} out " <small>"{thickness(length)} long"</small>
    </h2>
    <input
      type="range"
      aria-label="Where to core"
      min="0"
      max={column_count - 1}
      value={station.core_site}
      on.input={station.take_core(value)}
    />
    <RackButtons/>
    <p class="end-note">"Youngest · choose a band to trace it"</p>
    // A band may be scoured away under the pointer, and then it never hears the pointer leave.
    <div class="well" on.pointerleave={station.end_preview()}>
      <div class="tube" class.rising={is_rising}>
        <canvas
          class="core"
          role="img"
          aria-label="The core's layers"
          on.mount={station.draw_core_on(element)}
        ></canvas>
        <Ruler length={length} scale={@height / F64(capacity(length))} from={0} to={length}/>
        for place, label in labels_for(core) key core.bands.size - place {
          <BandLabel label={label} sea={sea} source={:today} place={place}/>
        }
        if core.bands.is_empty() { <p class="bare">"Bare rock. Nothing has stayed here."</p> }
      </div>
    </div>
    <p class="end-note">"Oldest"</p>
  </section>
}
