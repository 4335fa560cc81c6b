// The rack of kept cores, and the buttons that fill it and open it.
import icons { Icon }
import widgets/tabs
import ../rules/rack { Datum }
import ./rack_chart { RackChart }
import ./rack_table { RackTable }
import ./reading { title_among_seas }
import ./station

pub view RackButtons() {
  <div class="rack-buttons">
    <button class="small" disabled={not station.can_keep} on.click={station.keep_core()}>
      if station.rack.free_letter() is none { "The rack is full" } else { "Keep this core" }
    </button>
    <button
      id="rack-toggle"
      class="small ghost"
      aria-expanded={station.is_rack_open}
      on.click={if station.is_rack_open { close() } else { open() }}
    >
      if station.is_rack_open { "Close the rack" } else { "Open the rack" }
    </button>
    <small role="status">"{station.rack.cores.size} kept"</small>
  </div>
}

fn open() {
  station.set_rack_open(true)
  Window.scroll_into_view("rack")
  Window.focus("rack")
}

fn close() {
  station.set_rack_open(false)
  Window.focus("rack-toggle")
}

table Sheet | title: Str {
  cores     | "Cores"
  totals    | "Table"
}

pub view RackPanel() {
  var sheet = Sheet.cores

  <section id="rack" class="rack" aria-label="Rack" tabindex="-1">
    <div class="tools">
      if not station.rack.cores.is_empty() {
        <tabs.Tabs
          id="sheets"
          aria-label="Rack"
          items={Sheet.all}
          selected={@sheet}
          on.select={@sheet = value}
        >
          view label(tab) { {tab.title} }
        </tabs.Tabs>
        if @sheet == :cores { <LineUp/> }
      }
      <button class="small ghost icon close" aria-label="Close" on.click={close()}>
        <Icon name={icons.x}/>
      </button>
    </div>
    if station.rack.cores.is_empty() {
      <p class="vacant">"The rack is empty. Pull up a core, and press “Keep this core”."</p>
    } else {
      // The chart is only hidden, so that it stays zoomed and scrolled as it was.
      <tabs.Panel id="sheets" class="sheets">
        <div class="sheet" class.covered={@sheet != :cores}><RackChart rack={station.rack}/></div>
        if @sheet == :totals { <div class="sheet"><RackTable rack={station.rack}/></div> }
      </tabs.Panel>
    }
  </section>
}

fn option_for(datum: Datum) -> Text {
  if datum is :slide(slide) { "{slide.sea}-{slide.number}" } else { "tops" }
}

view LineUp() {
  live choices = [Datum.tops] + station.rack.slides().map(slide => Datum.slide(slide))

  <label>
    "Line up on"
    <select
      value={option_for(station.rack.datum)}
      on.change={station.line_up_on(
        @choices.first_where(datum => option_for(datum) == value) else :tops
      )}
    >
      for datum in @choices key option_for(datum) {
        <option value={option_for(datum)}>
          match datum {
            :tops => "Level tops"
            :slide(slide) => "{title_among_seas(slide, station.rack.spans_seas())}"
          }
        </option>
      }
    </select>
  </label>
}
