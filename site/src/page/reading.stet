// A core, put into words.
import ../picture/core_log { capacity }
import ../rules/core { Band, Core }
import ../rules/grains { Grain }
import ../rules/sediment { Deposit, SlideNumber }

// `bottom` and `height` are percentages of the tube.
pub data Label { slide: SlideNumber?, title: Text, detail: Text, bottom: F64, height: F64 }

// The labels run from the top of the core down, as it's read.
pub fn labels_for(core: Core) -> List<Label> {
  percent_per_grain = 100.0 / F64(capacity(core.length()))
  var labels = List<Label>(), level = 0
  for band in core.bands {
    labels.push(Label {
      slide: band.slide,
      title: if band.slide is some(number) { "Slide {number}" } else { "Poured" },
      detail: "{thickness(band.deposits.size)}, {grading(band)}",
      bottom: F64(level) * percent_per_grain,
      height: F64(band.deposits.size) * percent_per_grain,
    })

    level += band.deposits.size
  }

  labels.reversed()
}

// Each grain stands for a centimeter of bed.
pub fn thickness(grains: Int) -> Text {
  if grains < 100 { "{grains} cm" } else { "{(F64(grains) / 100.0).to_fixed(2)} m" }
}

// Each column stands for fifty meters of floor.
pub fn distance(x: F64) -> Text { "{(x * 0.05).to_fixed(2)} km" }

// Names the commonest size in a band's lowest fifth, and in its highest.
fn grading(band: Band) -> Text {
  (size, fifth) = (band.deposits.size, band.deposits.size.ceil_div(5))
  (base, top) = (commonest(band.deposits[..fifth]), commonest(band.deposits[size - fifth..]))
  if base == top { base.name } else { "{base.name} up to {top.name}" }
}

fn commonest(deposits: [Deposit]) -> Grain {
  Grain.all.max_by(grain => deposits.count(deposit => deposit.grain == grain))
    else panic("there are three sizes")
}
