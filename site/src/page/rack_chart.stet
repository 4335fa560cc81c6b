// The kept cores, side by side.
import browser
import graphics
import icons { Icon }
import extra/zoomable/buttons
import ../picture/core_log { capacity }
import ../rules/correlation { depth_of_level }
import ../rules/rack { Datum, Kept, Rack }
import ./band_label { BandLabel }
import ./rack_layout { Layout, core_width, left_of, picture_width, ruler_width }
import ./reading { clock, distance, labels_for, thickness }
import ./ribbons { Ribbons }
import ./ruler { Ruler }
import ./station

const headings_height = 38.0

pub view RackChart(rack: Rack) {
  var chart: HTMLElement? = none
  var room = 0.0
  var scrolled = 0.0
  var wanted_scale = 0.0
  live layout = Layout(rack, @room, @wanted_scale)

  fn measure(box: HTMLElement) {
    @chart = box
    ResizeObserver(_ => @room = F64(box.client_height) - headings_height).observe(box)
  }

  // The chart has to reach its new height before it can be scrolled there.
  action scroll_to(top: F64) {
    restart if running

    @scrolled = top
    await next_draw()
    box = @chart else return
    box.scroll_top = top
    @scrolled = box.scroll_top
  }

  task show_level {
    restart on rack.datum

    scroll_to(if @layout.level is some(level) { @layout.y_of(level) - @room / 2.0 } else { 0.0 })
  }

  fn zoom(factor: F64) {
    zoomed = Layout(rack, @room, @layout.scale * factor)
    top = @layout.scroll_for(zoomed, @scrolled)
    @wanted_scale = if zoomed.can_zoom_out { zoomed.scale } else { 0.0 }
    scroll_to(top)
  }

  // A heading can be wider than its core, and reach to where the next one's ruler would begin.
  width = left_of(rack.cores.size) - ruler_width

  <div class="frame">
    <buttons.Buttons
      can_zoom_in={@layout.can_zoom_in()}
      can_zoom_out={@layout.can_zoom_out}
      on.zoom={zoom(value)}
    />
    <div
      class="chart"
      role="group"
      aria-label="Kept cores"
      tabindex="0"
      on.mount={measure(element)}
      on.scroll={@scrolled = event.top}
    >
      <div class="headings" style.width="{width}px" style.height="{headings_height}px">
        for place, kept in rack.cores {
          <Heading kept={kept} left={left_of(place)} datum={rack.datum}/>
        }
      </div>
      <div class="cores" style.width="{width}px" style.height="{@layout.height().floor()}px">
        <Ribbons rack={rack} layout={@layout}/>
        for place, kept in rack.cores {
          (from, to) = @layout.depths_near(@scrolled, place, kept.core.length())
          <KeptCore kept={kept} place={place} layout={@layout} from={from} to={to}/>
        }
        if @layout.level is some(level) {
          <div class="level" style.top="{@layout.y_of(level)}px"></div>
        }
      </div>
    </div>
  </div>
}

view Heading(kept: Kept, left: F64, datum: Datum) {
  <header style.left="{left}px">
    <h3>"Core {kept.letter.title}, Sea {kept.sea}, {distance(F64(kept.core.column))} out"</h3>
    <small>
      "Kept at {clock(kept.time)} · "
      if datum == :tops {
        "{thickness(kept.core.length())} long"
      } else {
        "level {thickness(depth_of_level(kept, datum))} down"
      }
    </small>
    <button
      class="small ghost icon"
      aria-label="Discard core {kept.letter.title}"
      on.click={station.discard(kept.letter)}
    >
      <Icon name={icons.trash}/>
    </button>
  </header>
}

// Its picture and its ruler cover just the depths `from` to `to`.
view KeptCore(kept: Kept, place: Int, layout: Layout, from: Int, to: Int) {
  var picture: HTMLCanvasElement? = none
  live length = kept.core.length()
  live labels = labels_for(kept.core)

  // Like today's core, it's drawn with each report, so it comes back after the GPU has been lost.
  task paint {
    run while station.has_gpu == true and from < to
    restart on @picture, layout, from, to, station.report_count

    await next_draw()
    canvas = @picture else return
    graphics.resize_to_display(canvas)
    core_log.draw_part(canvas, kept.core, @length - to, @length - from, F32(layout.scale))
  }

  // A core may have hundreds of bands, which is too many to tab past.
  fn skip_to(index: Int) { Window.focus_match(".core-{kept.letter.name} .band", index) }

  <div
    class="kept-core core-{kept.letter.name}"
    role="group"
    aria-label="Core {kept.letter.title}"
    style.left="{left_of(place)}px"
    style.top="{layout.y_of(layout.tops[place])}px"
    style.width="{core_width}px"
    style.--picture-width="{picture_width}px"
    style.height="{F64(@length) * layout.scale}px"
    on.keydown.home.prevent={skip_to(0)}
    on.keydown.end.prevent={skip_to(@labels.size - 1)}
  >
    <canvas
      role="img"
      aria-label="The core's layers"
      style.top="{F64(from) * layout.scale}px"
      style.height="{F64(to - from) * layout.scale}px"
      on.mount={@picture = element}
    ></canvas>
    // Labels and marks are placed as shares of a tube, which a short core doesn't fill.
    <div class="tube" style.height="{F64(capacity(@length)) * layout.scale}px">
      <Ruler length={@length} scale={layout.scale} from={from} to={to}/>
      for index, label in @labels key index {
        <BandLabel label={label} sea={kept.sea} source={:kept(kept.letter)} place={index}/>
      }
    </div>
    if @length == 0 { <p class="bare">"Bare rock. Nothing has stayed here."</p> }
  </div>
}
