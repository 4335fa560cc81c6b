// The student, who carries on with the survey whenever nobody else is: load, poke, wait and core.
import ../rules/grains { Tally }
import ../rules/sediment { Column }
import ./dice { Dice }
import ./phase { phase_of }
import ./sea { Sea }
import ./ship { full_load }
import ./terrain { loading_spot }
import ./units { column_at, step_seconds }

type Chore = load | poke | core

// `patience` is how many seconds are left until the next chore.
pub type Student { chore: Chore = :poke, patience: F64 = 5.0, dice: Dice }

// How long the student leaves the sea alone after a person has touched it.
const courtesy_seconds = 30.0

pub fn Student.new(seed: u16) -> Student { Student { dice: Dice(seed) } }

pub fn Student.stand_back(edit self) { (@chore, @patience) = (:load, courtesy_seconds) }

// It returns the column to core, when it's time for that.
pub fn Student.work(edit self, edit sea: Sea) -> Column? {
  @patience -= step_seconds
  if @patience > 0.0 { return none }

  match phase_of(sea) {
    :running(_) | :full | :settling | :emptied => @patience = 1.0
    :pouring => @patience = 5.0
    :loaded => return @do_chore(:poke, edit sea)
    :sinking | :quiet => return @do_chore(@chore, edit sea)
  }

  none
}

fn Student.do_chore(edit self, chore: Chore, edit sea: Sea) -> Column? {
  match chore {
    :load => {
      // No two loads are alike, but each leans toward the sizes that the hold has most of.
      mix = Tally.by(grain => sea.sediment.hold.of(grain) * (2 + @dice.below(5)))
      sea.load_shelf(mix, amount: full_load - 3000 + @dice.below(5000))
      (@chore, @patience) = (:poke, 12.0)
    }
    :poke => {
      sea.poke(loading_spot + @dice.jitter(5.0))
      (@chore, @patience) = (:core, 5.0)
    }
    :core => {
      (@chore, @patience) = (:load, 5.0)
      return column_at(@dice.between(100.0, 220.0))
    }
  }

  none
}
