// The bar under the sea: the mix of each load, where every grain is, and the buttons.
import icons { Icon }
import widgets/dialog
import ../rules/grains { Grain }
import ../rules/sediment { Census }
import ./station { Pace }

pub view Controls() {
  <section class="controls" aria-label="Controls">
    <div class="row">
      <button on.click={station.send(:load_shelf)}>
        <Icon name={icons.ship}/>"Load the shelf"
      </button>
      <button class="primary" on.click={station.send(:poke_shelf)}>
        <Icon name={icons.pointer}/>"Poke it loose"
      </button>
      <button class="ghost" on.click={start_over()}>"New sea"</button>
      <label class="end">
        <input
          type="checkbox"
          role="switch"
          checked={station.is_on_autopilot}
          on.change={station.set_autopilot(checked)}
        />
        "Autopilot"
      </label>
      <div class="segmented" role="group" aria-label="Pace">
        for pace in Pace.all {
          <button aria-pressed={station.pace == pace} on.click={station.set_pace(pace)}>
            {pace.label}
          </button>
        }
      </div>
    </div>
    <div class="grains">
      for grain in Grain.all { <GrainControl grain={grain}/> }
    </div>
  </section>
}

action start_over() {
  skip if running

  detail =
    "The ship's hold is filled again, and the beds that you've laid are lost. The kept cores stay."
  if await dialog.confirm("Start on a new sea?", detail: detail, accept: "Start over") {
    station.start_new_sea()
  }
}

view GrainControl(grain: Grain) {
  live share = station.mix.of(grain)
  live percent = F64(@share) * 100.0 / F64(max(station.mix.total(), 1))

  <div class="grain grain-{grain.name}">
    <label>
      <span><strong>{grain.title}</strong>" {@percent.to_fixed(0)}% of a load"</span>
      <input
        type="range"
        aria-label={grain.title}
        min="0"
        max="10"
        value={@share}
        on.input={station.set_share(grain, value)}
      />
    </label>
    if station.report is some(report) { <Whereabouts grain={grain} census={report.census}/> }
  </div>
}

view Whereabouts(grain: Grain, census: Census) {
  (aboard, adrift, buried) =
    (census.aboard.of(grain), census.adrift.of(grain), census.buried.of(grain))

  <p class="sum">
    <span>{aboard.with_commas()}<small>" aboard"</small></span>" + "
    <span>{adrift.with_commas()}<small>" adrift"</small></span>" + "
    <span>{buried.with_commas()}<small>" settled"</small></span>" = "
    <span>{(aboard + adrift + buried).with_commas()}<small>" grains"</small></span>
  </p>
}
