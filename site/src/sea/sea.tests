import ../rules/core { Core }
import ../rules/helpers as rule_helpers { lay }
import ../rules/sediment { Drift }
import ./helpers { click_floor, first_survey, pour_over_floor }

fn run_for(edit sea: Sea, seconds: F64) {
  end = sea.time + seconds
  while sea.time < end { sea.step() }
}

// The floor rises with the sand that's laid. This can't go in helpers.tests, since only a Sea's own
// tests may edit its bed.
pub fn raise_floor(edit sea: Sea, column: Column, slide: SlideNumber?, count: Int) {
  lay(edit sea.sediment, column, slide, :sand, count)
  sea.terrain.subside(sea.sediment, 1.0)
}

// The water isn't stepped, so nothing is scoured or lands.
fn crumble_for(edit sea: Sea, steps: Int) {
  for _ in 0..steps {
    if sea.collapse.take() is some(collapse) { sea.crumble(collapse) }
  }
}

// The average of some measure of the grains of one size that the first new slide laid.
fn mean(sea: Sea, grain: Grain, measure: fn(Int, Deposit) -> Int) -> Int {
  var sum = 0, count = 0
  for column, stack in sea.sediment.bed {
    for deposit in stack {
      if deposit.slide != 4 or deposit.grain != grain { continue }
      (sum, count) = (sum + measure(column, deposit), count + 1)
    }
  }

  sum / count
}

fn is_finer_on_top(bed: [Deposit]) -> Bool {
  half = bed.size / 2
  bed[..half].sum(deposit => Int(deposit.grain))
    < bed[bed.size - half..].sum(deposit => Int(deposit.grain))
}

test "a slide runs over the ridges, scours the old mud, and lays a bed that's coarse near and below" {
  set_time_limit(3m)
  var sea = Sea(each(1, 2))
  old_top = sea.sediment.bed.sum(stack => stack.count(deposit => deposit.slide == 3))
  sea.poke(loading_spot)
  run_for(edit sea, 40.0)

  columns = Grain.all.map(grain => mean(sea, grain, (column, _) => column))
  landings = Grain.all.map(grain => mean(sea, grain, (_, deposit) => deposit.landing))
  expect 70 < columns[0] < min(columns[1], columns[2])
  expect landings[0] < landings[1] < landings[2]
  expect sea.sediment.bed.sum(stack => stack.count(deposit => deposit.slide == 3)) < old_top - 200
  expect sea.slides[3].scoured > 200 and sea.slides[3].released.total() > 9000

  beds = sea.sediment.bed[100..].map(stack => stack.filter(deposit => deposit.slide == 4))
  expect beds.count(bed => bed.size > 5) > 110

  // A distant bed may be all mud, and then it has nothing to grade.
  mixed = beds.filter(bed => bed.any(deposit => deposit.grain != :mud))
  expect mixed.count(bed => is_finer_on_top(bed)) > mixed.size * 8 / 10
}

test "nothing moves until it's poked" {
  var sea = Sea(1)
  before = sea.sediment.bed
  run_for(edit sea, 1.0)
  expect sea.sediment.bed == before
}

test "a second poke while the first is still breaking loose starts no new slide" {
  var sea = Sea(1)
  sea.poke(loading_spot)
  run_for(edit sea, 0.2)
  sea.poke(loading_spot)
  expect sea.slides.map(slide => slide.number) == [1, 2, 3, 4]
}

test "a load has the mix that was asked for, and most of it stays on the shelf" {
  set_time_limit(3m)
  var sea = Sea(1)
  sea.poke(loading_spot)
  run_for(edit sea, 25.0)
  before = sea.sediment.hold
  sea.load_shelf(Tally { sand: 3, mud: 1 })
  run_for(edit sea, 15.0)

  after = sea.sediment.hold
  expect before.total() - after.total() == full_load
  expect after.gravel == before.gravel and 7300 < before.sand - after.sand < 7700
  expect sea.sediment.bed[..70].sum(stack => stack.count(deposit => deposit.slide is none)) > 8000
}

test "a mix with nothing in it pours nothing" {
  var sea = Sea(1)
  sea.load_shelf(Tally {})
  run_for(edit sea, 3.0)
  expect sea.sediment.hold == Sea(1).sediment.hold
}

test "each old slide's record has just the grains that are marked with it" {
  sea = Sea(each(1, 2))
  deposits = sea.sediment.bed.flat_map(stack => stack)
  expect sea.slides.size == 3
  for slide in sea.slides {
    own = deposits.filter(deposit => deposit.slide == slide.number)
    expect slide.released == Tally.by(grain => own.count(deposit => deposit.grain == grain))
  }
}

// Every grain that has ever landed is either still in the bed or has been lifted since.
fn count_lifted(sea: Sea) -> Int {
  sea.sediment.landings - sea.sediment.bed.sum(stack => stack.size)
}

test "slide after slide tops the core with its own band, and has its own story and paths" {
  set_time_limit(5m)
  var sea = Sea(1)
  for number in 4..=6 {
    (x, began) = (loading_spot + F64(number - 5), sea.time)
    (lifted_before, first_track) = (count_lifted(sea), sea.tracks.all.size)
    sea.poke(x)
    run_for(edit sea, 35.0)

    expect Core(sea.sediment, 160).bands.map(band => band.slide)
      == List.filled_by(number, below => some(below + 1))

    slide = sea.slides[number - 1]
    expect slide.x == x and slide.began == began and slide.scoured > 200
    expect slide.released.total() + slide.scoured == count_lifted(sea) - lifted_before

    tracks = sea.tracks.all[first_track..]
    expect tracks.all(track => track.slide == number)
    expect tracks.count(
      track => track.path is [first, .., last] and first.x < 80.0 and last.x > 100.0
    ) > 10

    sea.load_shelf(Tally { gravel: 1, sand: 2, mud: 2 })
    run_for(edit sea, 15.0)
  }
}

// A grain that has just landed, and how many of slide 4's and slide 5's were in the water by it.
data Arrival { slide: SlideNumber?, earlier: Int, later: Int }

// Lists the top grain of each column that the step lays any on.
fn step_and_watch(edit sea: Sea) -> List<Arrival> {
  low = sea.sediment.motes
    .map(mote => mote.drift)
    .filter(drift => drift.at.y > sea.terrain.floor_at(drift.at.x) - 4.0)
  var earlier = List.filled(column_count, 0), later = List.filled(column_count, 0)
  for drift in low {
    if drift.slide == 4 { earlier[column_at(drift.at.x)] += 1 }
    if drift.slide == 5 { later[column_at(drift.at.x)] += 1 }
  }

  first_landing = sea.sediment.landings
  sea.step()

  var arrivals = List<Arrival>()
  for column, stack in sea.sediment.bed {
    top = stack.last() else continue
    if top.landing < first_landing { continue }
    (from, to) = (max(column - 5, 0), min(column + 6, column_count))
    arrivals.push(Arrival {
      slide: top.slide,
      earlier: earlier[from..to].sum(),
      later: later[from..to].sum(),
    })
  }

  arrivals
}

test "where two slides mingle, the much thicker one gets the credit, and cores stay readable" {
  set_time_limit(5m)
  var sea = Sea(each(1, 2)), arrivals = List<Arrival>()
  sea.poke(loading_spot)
  run_for(edit sea, 8.0)
  sea.load_shelf(Tally { gravel: 1, sand: 2 })
  run_for(edit sea, 8.0)
  sea.poke(loading_spot)
  for _ in 0..750 { arrivals.append(step_and_watch(edit sea)) }

  under_earlier = arrivals.filter(arrival => 0 < arrival.later * 5 < arrival.earlier)
  under_later = arrivals.filter(arrival => 0 < arrival.earlier * 5 < arrival.later)
  expect under_earlier.size > 300 and under_later.size > 300
  expect under_earlier.count(arrival => arrival.slide == 4) > under_earlier.size * 9 / 10
  expect under_later.count(arrival => arrival.slide == 5) > under_later.size * 9 / 10

  // Slide 4's late mud drapes slide 5's bed, so the average core has up to six bands. If each grain
  // kept its own slide's mark, it would have ten or more.
  expect List.filled_by(column_count, column => Core(sea.sediment, column).bands.size).sum()
    < 8 * column_count
}

// A poke is the one way to lift grains without a current, so it has to be local and brief.
test "a poke loosens only the grains near it, and is over within five seconds" {
  var sea = Sea(1)
  for column in 100..220 { raise_floor(edit sea, column, none, 100) }
  before = sea.sediment.bed
  sea.poke(160.0)
  crumble_for(edit sea, 150)
  expect not sea.is_collapsing() and sea.sediment.bed[160] == Sea(1).sediment.bed[160]
  expect sea.sediment.bed[..116] == before[..116] and sea.sediment.bed[205..] == before[205..]
}

test "a poke bites 7.2 m deep, however much more there is" {
  column = each(34, 160)
  var sea = Sea(1)
  raise_floor(edit sea, column, none, 1000)
  before = sea.sediment.bed[column]
  sea.poke(F64(column))
  crumble_for(edit sea, 150)
  expect not sea.is_collapsing() and sea.sediment.bed[column] == before[..before.size - 720]
}

test "a poke at a shelf that's bare starts no slide" {
  var sea = Sea(1)
  for column in 0..80 {
    while sea.sediment.loosen(column, Drift { at: vec2(0.0, 0.0) }) is not none {
      sea.sediment.settle(0, 200)
    }
  }

  sea.poke(loading_spot)
  expect sea.slides.size == 3 and not sea.is_collapsing()
}

test "a load can be poked through a thin drape of mud, but not once it's buried" {
  (drape, is_load) = each((40, true), (41, false))
  var sea = Sea(1)
  lay(edit sea.sediment, column_at(loading_spot), 3, :mud, drape)
  expect sea.is_shelf_loaded() == is_load
}

// Hangs gravel over the far basins, where it takes eight seconds or more to sink.
fn crowd_water(edit sea: Sea, count: Int) {
  for k in 0..count {
    at = vec2(F64(150 + k % 80), F64(5 + k % 27))
    expect sea.sediment.pour(:gravel, Drift { at })
  }
}

test "a poke still brings the heap down if the water is full at the time" {
  set_time_limit(3m)
  var sea = Sea(1)
  crowd_water(edit sea, 36_000)
  sea.poke(loading_spot)
  run_for(edit sea, 25.0)
  expect sea.slides[3].released.total() > 9000 and not sea.is_shelf_loaded()
}

test "a load is still poured if the water is full when it's asked for" {
  set_time_limit(3m)
  var sea = Sea(1)
  crowd_water(edit sea, 36_000)
  sea.load_shelf(Tally { sand: 1 }, amount: 2000)
  run_for(edit sea, 25.0)
  expect sea.sediment.hold.sand == Sea(1).sediment.hold.sand - 2000
}

test "however crowded the water is, a poke and a load that compete for it both come out whole" {
  set_time_limit(3m)
  var sea = Sea(1)
  heap = sea.sediment.bed[..50].sum(stack => stack.size)
  crowd_water(edit sea, each(0, 26_000, 33_000, 35_990))
  sea.ship.pour(Order { at: vec2(200.0, 60.0), mix: Tally { sand: 1 }, amount: 8000 })
  sea.poke(loading_spot)
  run_for(edit sea, 20.0)
  expect sea.slides[3].released.total() >= heap and not sea.is_collapsing()
  expect sea.sediment.hold.sand == Sea(1).sediment.hold.sand - 8000
}

fn count_old_grains(sea: Sea) -> Int {
  sea.sediment.bed.sum(stack => stack.count(deposit => deposit.slide is some(1..=3)))
}

test "a click on a small heap in the basin spares the old beds" {
  set_time_limit(3m)
  var survey = first_survey()
  pour_over_floor(edit survey, 160.0, 1.0)
  survey.advance(30.0)
  click_floor(edit survey, 160.0)

  var sea = survey.sea
  crumble_for(edit sea, 150)
  poured = Sea(1).sediment.hold.total() - sea.sediment.hold.total()
  expect not sea.is_collapsing() and poured / 2 < sea.slides[3].released.total() <= poured
  expect count_old_grains(sea) == count_old_grains(Sea(1))
}

test "a poke in the basin takes a load with 40 cm over it, and leaves one with 41" {
  (drape, taken) = each((40, 100), (41, 0))
  var sea = Sea(1)
  raise_floor(edit sea, 160, none, 60)
  raise_floor(edit sea, 160, 3, drape)

  // This heap makes sure that there's a slide.
  raise_floor(edit sea, 165, none, 100)
  before = sea.sediment.bed[160]
  sea.poke(160.0)
  crumble_for(edit sea, 150)
  expect sea.slides[3].released.total() == 100 + taken
  expect sea.sediment.bed[160] == before[..before.size - taken]
}

fn count_poured(sea: Sea) -> Int {
  sea.sediment.motes.count(mote => mote.drift.slide is none)
    + sea.sediment.bed.sum(stack => stack.count(deposit => deposit.slide is none))
}

// A grain that's scoured is the slide's too, but it's booked as scoured.
test "a slide counts each poured grain that it sweeps up once, and none that it scours" {
  set_time_limit(3m)
  var sea = Sea(1)
  sea.poke(loading_spot)
  run_for(edit sea, 4.0)
  sea.ship.pour(Order { at: vec2(70.0, 90.0), mix: Tally { gravel: 1, sand: 1 }, amount: 6000 })
  for _ in 0..200 {
    before = copy sea
    sea.step()
    arrived = before.sediment.hold.total() - sea.sediment.hold.total()
    joined = count_poured(before) + arrived - count_poured(sea)
    swept = sea.slides[3].swept - before.slides[3].swept
    scoured = sea.slides[3].scoured - before.slides[3].scoured
    expect swept <= joined <= swept + scoured
  }

  expect sea.slides[3].swept > 1000
}
