// The rack of kept cores, and the buttons that fill it and open it.
import icons { Icon }
import ./rack_chart { RackChart }
import ./station

pub view RackButtons() {
  <div class="rack-buttons">
    <button class="small" disabled={not station.can_keep} on.click={station.keep_core()}>
      if station.rack.free_letter() is none { "The rack is full" } else { "Keep this core" }
    </button>
    <button
      id="rack-toggle"
      class="small ghost"
      aria-expanded={station.is_rack_open}
      on.click={if station.is_rack_open { close() } else { open() }}
    >
      if station.is_rack_open { "Close the rack" } else { "Open the rack" }
    </button>
    <small role="status">"{station.rack.cores.size} kept"</small>
  </div>
}

fn open() {
  station.set_rack_open(true)
  Window.scroll_into_view("rack")
  Window.focus("rack")
}

fn close() {
  station.set_rack_open(false)
  Window.focus("rack-toggle")
}

pub view RackPanel() {
  <section id="rack" class="rack" aria-label="Rack" tabindex="-1">
    <div class="tools">
      if not station.rack.cores.is_empty() { <LineUp/> }
      <button class="small ghost icon close" aria-label="Close" on.click={close()}>
        <Icon name={icons.x}/>
      </button>
    </div>
    if station.rack.cores.is_empty() {
      <p class="vacant">"The rack is empty. Pull up a core, and press “Keep this core”."</p>
    } else {
      <RackChart rack={station.rack}/>
    }
  </section>
}

view LineUp() {
  live slides = station.rack.slides()
  live chosen: Text = if station.rack.datum is some(slide) { "{slide}" } else { "tops" }

  <label>
    "Line up on"
    <select value={@chosen} on.change={station.line_up_on(value.to_int())}>
      <option value="tops">"Level tops"</option>
      for slide in @slides { <option value="{slide}">"Slide {slide}"</option> }
    </select>
  </label>
}
