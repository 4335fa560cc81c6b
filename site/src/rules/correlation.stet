// How the beds of neighboring cores are tied together and lined up.
import ./core { Band, Core, level_of }
import ./rack { Datum, Kept }
import ./sediment { SlideNumber }

// A slide's main band in a core. `index` is its place among the core's bands, and `base` and `top`
// are in grains above the bedrock.
pub data Bed { key slide: SlideNumber, index: Int, base: Int, top: Int }

fn Bed.thickness(self) -> Int { @top - @base }

// A slide's main band is its thickest, and the lowest of equals.
spec fn is_main(bands: [Band], index: Int) -> Bool {
  size = bands[index].deposits.size
  bands[index].slide is not none and every place, other in bands {
    other.slide != bands[index].slide
      or other.deposits.size < size
      or (other.deposits.size == size and place >= index)
  }
}

// Finding the main band, where there is one, shows that every slide in a core has one.
spec fn find_main(bands: [Band], slide: SlideNumber?) -> Int? {
  claim if result is some(index) {
    0 <= index < bands.size
      and bands[index].slide == slide
      and (slide is none or is_main(bands, index))
  } else {
    bands.all(band => band.slide != slide)
  }

  top = try bands.last()
  lower = find_main(bands[..bands.size - 1], slide)
  if top.slide != slide { return lower }
  if lower is some(index) and bands[index].deposits.size >= top.deposits.size { return lower }
  bands.size - 1
}

spec fn is_bed_of(core: Core, bed: Bed) -> Bool {
  0 <= bed.index < core.bands.size
    and is_main(core.bands, bed.index)
    and core.bands[bed.index].slide == bed.slide
    and bed.base == level_of(core.bands, bed.index)
    and bed.top == bed.base + core.bands[bed.index].deposits.size
}

// They're listed from the bottom up.
pub fn main_beds(core: Core) -> List<Bed> {
  claim every bed in result { is_bed_of(core, bed) }
  claim every index in 0..core.bands.size {
    not is_main(core.bands, index) or result.any(bed => bed.index == index)
  }

  claim every band in core.bands {
    band.slide is none or result.any(bed => bed.slide == band.slide)
  }

  claim every upper in 0..result.size {
    every lower in 0..upper { result[lower].top <= result[upper].base }
  }

  var beds = List<Bed>(), base = 0
  for index, band in core.bands {
    invariant every done in 0..index {
      not is_main(core.bands, done) or beds.any(bed => bed.index == done)
    }

    size = band.deposits.size
    if band.slide is some(slide)
        and not core.bands[..index].any(
          lower => lower.slide == slide and lower.deposits.size >= size
        )
        and not core.bands[index..].any(
          upper => upper.slide == slide and upper.deposits.size > size
        ) {
      beds.push(Bed { slide, index, base, top: base + size })
    }

    base += size
  }

  prove every band in core.bands {
    band.slide is none or beds.any(bed => bed.index == find_main(core.bands, band.slide))
  }

  beds
}

pub data Tie { left: Bed, right: Bed }

fn Tie.thinner_end(self) -> Int { min(@left.thickness(), @right.thickness()) }

fn Tie.lies_under(self, other: Tie) -> Bool {
  @left.top <= other.left.base and @right.top <= other.right.base
}

fn Tie.crosses(self, other: Tie) -> Bool { not @lies_under(other) and not other.lies_under(self) }

// One is wholly under the other, at both ends.
spec fn are_clear(a: Tie, b: Tie) -> Bool {
  (a.left.top <= b.left.base and a.right.top <= b.right.base)
    or (b.left.top <= a.left.base and b.right.top <= a.right.base)
}

spec fn outranks(a: Tie, b: Tie) -> Bool {
  a_end = min(a.left.top - a.left.base, a.right.top - a.right.base)
  b_end = min(b.left.top - b.left.base, b.right.top - b.right.base)
  a_end > b_end or (a_end == b_end and a.left.slide >= b.left.slide)
}

pub fn ties_between(left: Kept, right: Kept) -> List<Tie> {
  // A tie joins the main bands of one slide, so it never joins two seas, whose slides only share
  // their numbers.
  claim result.is_empty() or left.sea == right.sea
  claim every tie in result {
    is_bed_of(left.core, tie.left)
      and is_bed_of(right.core, tie.right)
      and tie.left.slide == tie.right.slide
  }

  // No two ties cross.
  claim every later in 0..result.size {
    every earlier in 0..later { are_clear(result[earlier], result[later]) }
  }

  // A possible tie is only left out for crossing one that was taken ahead of it.
  claim every tie in possible_ties(left, right) {
    result.has(tie) or result.any(taken => outranks(taken, tie) and not are_clear(taken, tie))
  }

  ranked = possible_ties(left, right).sorted_by(tie => (-tie.thinner_end(), -tie.left.slide))
  var ties = List<Tie>()
  for rank, tie in ranked {
    invariant every taken in ties { ranked[rank..].all(waiting => outranks(taken, waiting)) }
    invariant every done in ranked[..rank] {
      ties.has(done) or ties.any(taken => outranks(taken, done) and not are_clear(taken, done))
    }

    if not ties.any(taken => taken.crosses(tie)) { ties.push(tie) }
  }

  ties
}

fn possible_ties(left: Kept, right: Kept) -> List<Tie> {
  claim result.is_empty() or left.sea == right.sea
  claim every tie in result {
    is_bed_of(left.core, tie.left)
      and is_bed_of(right.core, tie.right)
      and tie.left.slide == tie.right.slide
  }

  claim left.sea != right.sea or every bed in main_beds(left.core) {
    main_beds(right.core).all(other => other.slide != bed.slide)
      or result.any(tie => tie.left == bed)
  }

  if left.sea != right.sea { return [] }
  others = main_beds(right.core)
  var ties = List<Tie>()
  for bed in main_beds(left.core) {
    if others.first_where(other => other.slide == bed.slide) is some(other) {
      ties.push(Tie { left: bed, right: other })
    }
  }

  ties
}

// The beds that end short of a neighbor. One that was kept before the slide was spent, or in
// another sea, can't say where a bed ends.
pub fn tapering(kept: Kept, neighbor: Kept) -> List<Bed> {
  claim result == main_beds(kept.core).filter(bed => {
    neighbor.sea == kept.sea
      and neighbor.spent.has(bed.slide)
      and neighbor.core.bands.all(band => band.slide != bed.slide)
  })

  if neighbor.sea != kept.sea { return [] }
  main_beds(kept.core)
    .filter(bed => not neighbor.core.has(bed.slide) and neighbor.spent.has(bed.slide))
}

// Where a core is leveled when the rack is lined up on a slide, in grains above the bedrock.
pub fn level_for(core: Core, slide: SlideNumber) -> Int {
  spec beds = main_beds(core)
  claim if beds.any(bed => bed.slide == slide) {
    beds.any(bed => bed.slide == slide and result == bed.base)
  } else if beds.any(bed => bed.slide < slide) {
    beds.any(bed => bed.slide < slide and result == bed.top)
      and beds.all(bed => bed.slide > slide or bed.top <= result)
  } else {
    result == 0
  }

  mains = main_beds(core)
  if mains.first_where(bed => bed.slide == slide) is some(own) { return own.base }
  mains.last_where(bed => bed.slide < slide)?.top else 0
}

// How far the level is below a core's top. No slide of another sea is older or newer than the
// datum, so a core from there is leveled at its own base.
pub fn depth_of_level(kept: Kept, datum: Datum) -> Int {
  claim if datum is :slide(slide) {
    kept.core.length() - result
      == if slide.sea == kept.sea { level_for(kept.core, slide.number) } else { 0 }
  } else {
    result == 0
  }

  :slide(slide) = datum else return 0
  if slide.sea != kept.sea { return kept.core.length() }
  kept.core.length() - level_for(kept.core, slide.number)
}
