import ../rules/grains { Grain }
import ../rules/sediment { Deposit }
import ./terrain { loading_spot }

fn run_for(edit sea: Sea, seconds: F64) {
  end = sea.time + seconds
  while sea.time < end { sea.step() }
}

// The average column of the grains of one size that a slide laid.
fn mean_column(sea: Sea, slide: SlideNumber, grain: Grain) -> Int {
  var sum = 0, count = 0
  for column, stack in sea.sediment.bed {
    here = stack.count(deposit => deposit.slide == slide and deposit.grain == grain)
    (sum, count) = (sum + here * column, count + here)
  }

  sum / count
}

fn is_finer_on_top(bed: [Deposit]) -> Bool {
  half = bed.size / 2
  bed[..half].sum(deposit => Int(deposit.grain))
    < bed[bed.size - half..].sum(deposit => Int(deposit.grain))
}

test "a slide runs over the ridges, scours the old mud, and lays a bed that's coarse near and below" {
  set_time_limit(3m)
  var sea = Sea(each(1, 2))
  old_top = sea.sediment.bed.sum(stack => stack.count(deposit => deposit.slide == 3))
  sea.poke(loading_spot)
  run_for(edit sea, 40.0)

  (gravel, sand, mud) =
    (mean_column(sea, 4, :gravel), mean_column(sea, 4, :sand), mean_column(sea, 4, :mud))
  expect 70 < gravel < sand < mud
  expect sea.sediment.bed.sum(stack => stack.count(deposit => deposit.slide == 3)) < old_top - 200

  beds = sea.sediment.bed[100..].map(stack => stack.filter(deposit => deposit.slide == 4))
  expect beds.count(bed => bed.size > 5) > 110
  expect beds.count(bed => is_finer_on_top(bed)) > 100
}

test "nothing moves until it's poked" {
  var sea = Sea(1)
  before = sea.sediment.bed
  run_for(edit sea, 1.0)
  expect sea.sediment.bed == before
}

test "a second poke while the first is still breaking loose starts no new slide" {
  var sea = Sea(1)
  sea.poke(loading_spot)
  run_for(edit sea, 0.2)
  sea.poke(loading_spot)
  expect sea.slides.map(slide => slide.number) == [1, 2, 3, 4]
}
