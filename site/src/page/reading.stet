// A core, put into words.
import ../picture/core_log { capacity }
import ../rules/core { Band, Core, level_of }
import ../rules/grains { Grain }
import ../rules/rack { SlideId }
import ../rules/sediment { Deposit, SlideNumber }

// `bottom` and `height` are percentages of the tube.
pub data Label { slide: SlideNumber?, title: Text, detail: Text, bottom: F64, height: F64 }

spec fn is_label_for(label: Label, core: Core, index: Int) -> Bool {
  band = core.bands[index]
  percent_per_grain = 100.0 / F64(capacity(core.length()))
  label.slide == band.slide
    and (if band.slide is some(number) {
      label.title == "Slide {number}"
    } else {
      label.title == "Poured"
    })
    and label.detail == describe(band)
    and identical(label.bottom, F64(level_of(core.bands, index)) * percent_per_grain)
    and identical(label.height, F64(band.deposits.size) * percent_per_grain)
}

// The labels run from the top of the core down, as it's read.
pub fn labels_for(core: Core) -> List<Label> {
  claim result.size == core.bands.size
  claim every place, label in result { is_label_for(label, core, core.bands.size - 1 - place) }

  percent_per_grain = 100.0 / F64(capacity(core.length()))
  var labels = List<Label>(), level = 0
  for index, band in core.bands {
    invariant level == level_of(core.bands, index) and labels.size == index
    invariant every below, label in labels { is_label_for(label, core, below) }

    labels.push(Label {
      slide: band.slide,
      title: title_of(band.slide),
      detail: describe(band),
      bottom: F64(level) * percent_per_grain,
      height: F64(band.deposits.size) * percent_per_grain,
    })

    level += band.deposits.size
  }

  labels.reversed()
}

// All that the page says of a bed or a slide gets its name from here.
pub fn title_of(slide: SlideNumber?) -> Text {
  if slide is some(number) { "Slide {number}" } else { "Poured" }
}

// Poured has no sea to name, since it's one row for all of them.
pub fn title_among_seas(slide: SlideId?, names_sea: Bool) -> Text {
  title = title_of(slide?.number)
  if names_sea and slide is some(id) { "{title} of Sea {id.sea}" } else { title }
}

// All that one slide has left in a core, in the labels' order.
pub fn remains(core: Core, slide: SlideNumber?) -> Text {
  spec own = labels_for(core).filter(label => label.slide == slide)
  claim if own.is_empty() {
    result == "nothing"
  } else {
    result == own.map(label => label.detail).join(", over ")
  }

  details = labels_for(core).filter(label => label.slide == slide).map(label => label.detail)
  if details.is_empty() { "nothing" } else { details.join(", over ") }
}

fn describe(band: Band) -> Text {
  claim result.starts_with("{thickness(band.deposits.size)}, ") and result.ends_with(grading(band))

  "{thickness(band.deposits.size)}, {grading(band)}"
}

// Each grain stands for a centimeter of bed.
pub fn thickness(grains: Int) -> Text {
  claim if grains < 100 {
    result == "{grains} cm"
  } else {
    result == "{grains / 100}.{grains / 10 % 10}{grains % 10} m"
  }

  if grains < 100 { "{grains} cm" } else { "{grains / 100}.{(grains % 100).zero_pad(2)} m" }
}

// Each column stands for fifty meters of floor.
pub const columns_per_kilometer = 20
const kilometers_per_column = 1.0 / F64(columns_per_kilometer)

pub fn distance(x: F64) -> Text { "{(x * kilometers_per_column).to_fixed(2)} km" }

pub fn clock(time: F64) -> Text {
  seconds = time.to_int_clamped()
  "{seconds / 60}:{(seconds % 60).zero_pad(2)}"
}

expect clock(65.9) == "1:05"

// No size has more of these grains, and no coarser one has as many.
spec fn is_commonest(grain: Grain, deposits: [Deposit]) -> Bool {
  own = deposits.count(deposit => deposit.grain == grain)
  every other: Grain {
    count = deposits.count(deposit => deposit.grain == other)
    count < own or (count == own and Int(other) >= Int(grain))
  }
}

// A graded bed's coarse base is thin, so a label looks for it in no more than this many grains. The
// claim says 5 instead of using this, so that a slip in either fails a proof.
const thickest_base = 5

fn grading(band: Band) -> Text {
  // It names the commonest size in the band's lowest 5 cm, or its lowest fifth if that's less, and
  // then in its highest fifth.
  spec grains = band.deposits
  spec part = (grains.size + 4) / 5
  claim any low: Grain {
    is_commonest(low, grains[..min(part, 5)]) and any high: Grain {
      is_commonest(high, grains[grains.size - part..])
        and result == if low == high { low.name } else { "{low.name} up to {high.name}" }
    }
  }

  // However thick a band is, a base of 3 cm of gravel is never left out.
  claim if grains.size >= 3 and grains[..3].all(deposit => deposit.grain == :gravel) {
    result.starts_with("gravel")
  }

  (size, fifth) = (band.deposits.size, band.deposits.size.ceil_div(5))
  base = commonest(band.deposits[..min(fifth, thickest_base)])
  top = commonest(band.deposits[size - fifth..])
  if base == top { base.name } else { "{base.name} up to {top.name}" }
}

fn commonest(deposits: [Deposit]) -> Grain {
  claim is_commonest(result, deposits)

  Grain.all.max_by(grain => deposits.count(deposit => deposit.grain == grain))
    else panic("there are three sizes")
}
