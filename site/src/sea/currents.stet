// Which slide's current is running over each column. It's credited with any slide's grain that
// lands there, since a core with a band for every other grain would be unreadable. Unless it's
// spent, it also gets each grain that's scoured or swept up there. Where two slides mingle, the
// first to arrive keeps the column until it's outnumbered about two to one.
import ../rules/sediment { Column, SlideNumber, column_count }

// `lead` is how far this slide is ahead of the others, and is 0 where the water is clear. Poured
// grains can lead too, as none. That keeps a slide's last wisps from claiming a new load, but it
// earns them no credit.
pub data Current { slide: SlideNumber? = none, lead: u16 = 0 }

pub type Currents { columns: List<Current> } where columns.size == column_count

const longest_lead: u16 = 1000

pub fn Currents.new() -> Currents { Currents { columns: List.filled(column_count, Current {}) } }

// Counts a grain that's near the floor. A slide has to outnumber the leader by two to one to take
// over, so the credit doesn't flicker between two that are evenly matched.
pub fn Currents.count(edit self, column: Column, slide: SlideNumber?) {
  // One grain claims clear water for its slide, but can't take a column from another.
  spec before = old @over(column)
  claim @over(column).slide == if before.lead == 0 { slide } else { before.slide }
  claim every other: Column { other == column or @over(other) == (old self).over(other) }

  edit current = @columns[column]
  if current.lead == 0 { current.slide = slide }
  current.lead = if current.slide == slide {
    min(current.lead + 2, longest_lead)
  } else {
    current.lead - 1
  }
}

// Forgets a little of what was counted, so that a current that has passed loses its lead.
pub fn Currents.fade(edit self) {
  claim every column: Column {
    (before, after) = ((old self).over(column), @over(column))
    after.slide == before.slide and (after.lead < before.lead or after.lead == 0)
  }

  for edit current in @columns { current.lead = current.lead * 7 / 8 }
}

pub fn Currents.over(self, column: Column) -> Current { @columns[column] }

pub spec fn Currents.is_clear_of(self, number: SlideNumber) -> Bool {
  every current in @columns { current.lead == 0 or current.slide != number }
}
