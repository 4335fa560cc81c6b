// The kept cores, side by side.
import icons { Icon }
import ../rules/rack { Kept, Rack }
import ./reading { clock, distance, thickness }
import ./station

pub view RackChart(rack: Rack) {
  <div id="rack-chart" class="chart" role="group" aria-label="Kept cores" tabindex="0">
    <div class="headings">
      for kept in rack.cores { <Heading kept={kept}/> }
    </div>
  </div>
}

view Heading(kept: Kept) {
  <header>
    <h3>"Core {kept.letter.title}, {distance(F64(kept.core.column))} out"</h3>
    <small>"Kept at {clock(kept.time)} · {thickness(kept.core.length())} long"</small>
    <button
      class="small ghost icon"
      aria-label="Discard core {kept.letter.title}"
      on.click={station.discard(kept.letter)}
    >
      <Icon name={icons.trash}/>
    </button>
  </header>
}
