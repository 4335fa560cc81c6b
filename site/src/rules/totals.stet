// The rack's table: how much of each slide there is in each kept core.
import ./core { Band }
import ./rack { Kept, Rack }
import ./sediment { SlideNumber }

// An entry is `not_yet` if its core was kept before the slide broke loose.
pub type Entry = grains(Int) | absent | not_yet

spec fn Entry.count(self) -> Int {
  if self is :grains(count) { count } else { 0 }
}

// `slide` is none for all that was poured. The entries are in the rack's order.
pub data Row { slide: SlideNumber?, entries: List<Entry> }

spec fn total_of(bands: [Band], slide: SlideNumber?) -> Int {
  bands.sum(band => if band.slide == slide { band.deposits.size } else { 0 })
}

fn entry_for(kept: Kept, slide: SlideNumber?) -> Entry {
  claim result.count() == total_of(kept.core.bands, slide)
  claim (result is :grains(_)) == kept.core.bands.any(band => band.slide == slide)
  claim (result is :not_yet)
    == (result is not :grains(_) and slide is some(number) and kept.slide_count < number)

  if kept.core.has(slide) {
    return :grains(kept.core.bands.sum(band => if band.slide == slide {
      band.deposits.size
    } else {
      0
    }))
  }

  if slide is some(number) and kept.predates(number) { :not_yet } else { :absent }
}

pub fn rows_for(rack: Rack) -> List<Row> {
  // There's a row for each slide that a core has, newest first, and then for what was poured.
  spec titles = result.map(row => row.slide)
  claim is_in_order(titles) and every slide: SlideNumber? { titles.has(slide) == rack.has(slide) }
  claim every row in result {
    row.entries == rack.cores.map(kept => entry_for(kept, row.slide))
  }

  // Each column adds up to its core's length.
  claim every place, kept in rack.cores {
    result.sum(row => row.entries[place].count()) == kept.core.length()
  }

  slides = row_slides(rack)
  rows = slides.map(slide => Row { slide, entries: rack.cores.map(kept => entry_for(kept, slide)) })
  prove every place, kept in rack.cores {
    rows.sum(row => row.entries[place].count()) == kept.core.length()
  } by {
    totals_add_up(kept.core.bands, slides)
  }

  rows
}

fn row_slides(rack: Rack) -> List<SlideNumber?> {
  claim is_in_order(result)
  claim every slide: SlideNumber? { result.has(slide) == rack.has(slide) }

  var slides = rack.slides().map(slide => some(slide))
  if rack.has(none) { slides.push(none) }
  slides
}

spec fn is_in_order(slides: [SlideNumber?]) -> Bool {
  every later in 0..slides.size {
    every earlier in 0..later {
      slides[earlier] is some(newer) and if slides[later] is some(older) { newer > older }
    }
  }
}

// Each band is counted in just one row.
proof fn totals_add_up(bands: [Band], slides: [SlideNumber?]) {
  require is_in_order(slides) and bands.all(band => slides.has(band.slide))
  claim slides.sum(slide => total_of(bands, slide)) == bands.sum(band => band.deposits.size)

  if bands.size > 0 { totals_add_up(bands[1..], slides) }
}
