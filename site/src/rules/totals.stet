// The rack's table: how much of each slide there is in each kept core.
import ./core { Band }
import ./rack { Kept, Rack, SeaNumber, SlideId }

// An entry is `not_yet` if its core was kept before the slide was spent, and `other_sea` if the
// slide didn't run in its core's sea at all.
pub type Entry = grains(Int) | absent | not_yet | other_sea

spec fn Entry.count(self) -> Int {
  if self is :grains(count) { count } else { 0 }
}

// `slide` is none for all that was poured. The entries are in the rack's order.
pub data Row { slide: SlideId?, entries: List<Entry> }

// The row that a band from this sea is counted in.
spec fn row_of(sea: SeaNumber, band: Band) -> SlideId? {
  if band.slide is some(number) { SlideId { sea, number } } else { none }
}

spec fn total_of(sea: SeaNumber, bands: [Band], slide: SlideId?) -> Int {
  bands.sum(band => if row_of(sea, band) == slide { band.deposits.size } else { 0 })
}

fn entry_for(kept: Kept, slide: SlideId?) -> Entry {
  claim result.count() == total_of(kept.sea, kept.core.bands, slide)
  claim (result is :grains(_)) == kept.core.bands.any(band => row_of(kept.sea, band) == slide)
  claim (result is :other_sea) == (slide is some(id) and id.sea != kept.sea)
  claim (result is :not_yet)
    == (result is not :grains(_)
      and slide is some(id)
      and id.sea == kept.sea
      and not kept.spent.has(id.number))

  // Nobody is told that a slide missed a place while it could still have been on its way there.
  claim if result is :absent and slide is some(id) {
    id.sea == kept.sea and kept.spent.has(id.number)
  }

  if slide is some(id) and id.sea != kept.sea { return :other_sea }
  number = slide?.number
  if kept.core.has(number) {
    return :grains(kept.core.bands.sum(band => if band.slide == number {
      band.deposits.size
    } else {
      0
    }))
  }

  if slide is some(id) and not kept.spent.has(id.number) { :not_yet } else { :absent }
}

pub fn rows_for(rack: Rack) -> List<Row> {
  // There's a row for each slide that a core has, newest first, and then for what was poured.
  spec titles = result.map(row => row.slide)
  claim is_in_order(titles) and names_just_beds_of(rack, titles)
  claim every row in result {
    row.entries == rack.cores.map(kept => entry_for(kept, row.slide))
  }

  // Each column adds up to its core's length.
  claim every place, kept in rack.cores {
    result.sum(row => row.entries[place].count()) == kept.core.length()
  }

  slides = row_slides(rack)
  rows = slides.map(slide => Row { slide, entries: rack.cores.map(kept => entry_for(kept, slide)) })
  prove every place, kept in rack.cores {
    rows.sum(row => row.entries[place].count()) == kept.core.length()
  } by {
    totals_add_up(kept.sea, kept.core.bands, slides)
  }

  rows
}

fn row_slides(rack: Rack) -> List<SlideId?> {
  claim is_in_order(result)
  claim names_just_beds_of(rack, result)

  var slides = rack.slides().map(slide => some(slide))
  if rack.has_poured() { slides.push(none) }
  slides
}

spec fn names_just_beds_of(rack: Rack, slides: [SlideId?]) -> Bool {
  slides.has(none) == rack.has_poured()
    and every slide: SlideId { slides.has(slide) == rack.has(slide) }
}

spec fn is_in_order(slides: [SlideId?]) -> Bool {
  every later in 0..slides.size {
    every earlier in 0..later {
      slides[earlier] is some(newer)
        and if slides[later] is some(older) {
          newer.sea > older.sea or (newer.sea == older.sea and newer.number > older.number)
        }
    }
  }
}

// Each band is counted in just one row.
proof fn totals_add_up(sea: SeaNumber, bands: [Band], slides: [SlideId?]) {
  require is_in_order(slides) and bands.all(band => slides.has(row_of(sea, band)))
  claim slides.sum(slide => total_of(sea, bands, slide)) == bands.sum(band => band.deposits.size)

  if bands.size > 0 { totals_add_up(sea, bands[1..], slides) }
}
