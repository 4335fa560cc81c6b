// Avalanches under the sea. README.md says how the folders beside this file fit together.
import widgets/dialog
import ./page/controls { Controls }
import ./page/core_panel { CorePanel }
import ./page/notebook { Notebook }
import ./page/rack_panel { RackPanel }
import ./page/stage { Stage }
import ./page/station
import ./rules/rack { Rack }
import ./rules/sediment { Sediment }
import ./sea/sea { Sea }
import ./sea/slide { Collapse }

// Nothing on the page can get around what Sea.step claims about lifting grains.
claim never uses Sediment.lift except [Sea.step]
claim never uses Collapse.of except [Sea.poke]

// Nothing else that the page does, such as starting a new sea, keeps, discards or lines up a core.
claim never uses Rack.keep except [station.keep_core]
claim never uses Rack.discard except [station.discard]
claim never uses Rack.line_up_on except [station.line_up_on, station.discard]

view Page() {
  <main
    class="dark"
    class.with-rack={station.is_rack_open}
    on.keydown.escape={station.clear_spotlight()}
  >
    <Stage/>
    if station.report is some(report) { <Notebook report={report}/> }
    <Controls/>
    <aside>
      <h1>"Avalanches Under the Sea"</h1>
      if station.report is some(report) {
        <CorePanel sea={report.sea} core={report.core} is_rising={report.is_hauling}/>
      }
    </aside>
    if station.is_rack_open { <RackPanel/> }
    <dialog.ConfirmDialog/>
  </main>
}
