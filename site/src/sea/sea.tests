import ../rules/grains { Grain }
import ../rules/sediment { Deposit }

fn run_for(edit sea: Sea, seconds: F64) {
  end = sea.time + seconds
  while sea.time < end { sea.step() }
}

// The average of some measure of the grains of one size that the first new slide laid.
fn mean(sea: Sea, grain: Grain, measure: fn(Int, Deposit) -> Int) -> Int {
  var sum = 0, count = 0
  for column, stack in sea.sediment.bed {
    for deposit in stack {
      if deposit.slide != 4 or deposit.grain != grain { continue }
      (sum, count) = (sum + measure(column, deposit), count + 1)
    }
  }

  sum / count
}

fn is_finer_on_top(bed: [Deposit]) -> Bool {
  half = bed.size / 2
  bed[..half].sum(deposit => Int(deposit.grain))
    < bed[bed.size - half..].sum(deposit => Int(deposit.grain))
}

test "a slide runs over the ridges, scours the old mud, and lays a bed that's coarse near and below" {
  set_time_limit(3m)
  var sea = Sea(each(1, 2))
  old_top = sea.sediment.bed.sum(stack => stack.count(deposit => deposit.slide == 3))
  sea.poke(loading_spot)
  run_for(edit sea, 40.0)

  columns = Grain.all.map(grain => mean(sea, grain, (column, _) => column))
  landings = Grain.all.map(grain => mean(sea, grain, (_, deposit) => deposit.landing))
  expect 70 < columns[0] < min(columns[1], columns[2])
  expect landings[0] < landings[1] < landings[2]
  expect sea.sediment.bed.sum(stack => stack.count(deposit => deposit.slide == 3)) < old_top - 200
  expect sea.slides[3].scoured > 200 and sea.slides[3].released.total() > 9000

  beds = sea.sediment.bed[100..].map(stack => stack.filter(deposit => deposit.slide == 4))
  expect beds.count(bed => bed.size > 5) > 110

  // A distant bed may be all mud, and then it has nothing to grade.
  mixed = beds.filter(bed => bed.any(deposit => deposit.grain != :mud))
  expect mixed.count(bed => is_finer_on_top(bed)) > mixed.size * 8 / 10
}

test "nothing moves until it's poked" {
  var sea = Sea(1)
  before = sea.sediment.bed
  run_for(edit sea, 1.0)
  expect sea.sediment.bed == before
}

test "a second poke while the first is still breaking loose starts no new slide" {
  var sea = Sea(1)
  sea.poke(loading_spot)
  run_for(edit sea, 0.2)
  sea.poke(loading_spot)
  expect sea.slides.map(slide => slide.number) == [1, 2, 3, 4]
}

test "a load has the mix that was asked for, and most of it stays on the shelf" {
  set_time_limit(3m)
  var sea = Sea(1)
  sea.poke(loading_spot)
  run_for(edit sea, 25.0)
  before = sea.sediment.hold
  sea.load_shelf(Tally { sand: 3, mud: 1 })
  run_for(edit sea, 15.0)

  after = sea.sediment.hold
  expect before.total() - after.total() == full_load
  expect after.gravel == before.gravel and 7300 < before.sand - after.sand < 7700
  expect sea.sediment.bed[..70].sum(stack => stack.count(deposit => deposit.slide is none)) > 8000
}

test "a mix with nothing in it pours nothing" {
  var sea = Sea(1)
  sea.load_shelf(Tally {})
  run_for(edit sea, 3.0)
  expect sea.sediment.hold == Sea(1).sediment.hold
}

test "each old slide's record has just the grains that are marked with it" {
  sea = Sea(each(1, 2))
  deposits = sea.sediment.bed.flat_map(stack => stack)
  expect sea.slides.size == 3
  for slide in sea.slides {
    own = deposits.filter(deposit => deposit.slide == slide.number)
    expect slide.released == Tally.by(grain => own.count(deposit => deposit.grain == grain))
  }
}
