// Which slides are spent, and which is foremost. Both go by how many grains each has adrift. A
// spent slide sweeps up and scours nothing (water.stet), and is never said to run (phase.stet).
part of sea

// `is_spent` says 700 instead of using this, so that a slip in either fails a proof.
const most_adrift_when_spent = 700

// `carried` is how many grains all the slides have adrift between them.
pub data Standings { spent: Set<SlideNumber>, foremost: SlideNumber, carried: Int }

spec fn Sea.adrift_of(self, number: SlideNumber) -> Int { count_carried(@sediment.motes, number) }

// It has finished breaking loose, and has at most 700 grains adrift.
pub spec fn Sea.is_spent(self, number: SlideNumber) -> Bool {
  1 <= number <= @slides.size and not @is_breaking_loose(number) and @adrift_of(number) <= 700
}

// Each slide that was spent still is, and has the same story.
pub spec fn Sea.keeps_spent_slides_of(self, before: Sea) -> Bool {
  every index, slide in before.slides {
    not before.is_spent(slide.number)
      or (@is_spent(slide.number) and identical(@slides[index], slide))
  }
}

// The slide that's breaking loose, or else the one with the most grains adrift, and the newer on a
// tie.
pub spec fn Sea.is_foremost(self, number: SlideNumber) -> Bool {
  if @is_collapsing() { return @is_breaking_loose(number) }
  1 <= number <= @slides.size and every other in 1..=@slides.size {
    @adrift_of(other) < @adrift_of(number)
      or (@adrift_of(other) == @adrift_of(number) and other <= number)
  }
}

pub spec fn Standings.are_true_of(self, sea: Sea) -> Bool {
  sea.is_foremost(@foremost)
    and every number: SlideNumber { @spent.has(number) == sea.is_spent(number) }
}

// This goes through every grain in the water, so a step or a report only calls it once.
pub fn Sea.standings(self) -> Standings {
  claim result.are_true_of(self)

  adrift = @adrift_counts()
  Standings { spent: @spent_by(adrift), foremost: @foremost_by(adrift), carried: adrift.sum() }
}

// The counts are by slide number, so the first is unused.
spec fn Sea.has_adrift(self, counts: [Int]) -> Bool {
  counts.size == @slides.size + 1 and every number, count in counts { count == @adrift_of(number) }
}

fn Sea.adrift_counts(self) -> List<Int> {
  claim @has_adrift(result)

  var adrift = List.filled(@slides.size + 1, 0)
  for mote in @sediment.motes {
    if mote.drift.slide is some(number) { adrift[number] += 1 }
  }

  adrift
}

fn Sea.spent_by(self, adrift: [Int]) -> Set<SlideNumber> {
  proved require @has_adrift(adrift)
  claim every number: SlideNumber { result.has(number) == @is_spent(number) }

  var spent = Set<SlideNumber>()
  for number in 1..=@slides.size {
    invariant every other: SlideNumber { spent.has(other) == (other < number and @is_spent(other)) }

    if @collapse?.slide != number and adrift[number] <= most_adrift_when_spent { spent.add(number) }
  }

  spent
}

fn Sea.foremost_by(self, adrift: [Int]) -> SlideNumber {
  proved require @has_adrift(adrift)
  claim @is_foremost(result)

  if @collapse is some(collapse) { return collapse.slide }

  var thickest = 0
  for number in 1..=@slides.size {
    invariant 0 <= thickest < number and (thickest > 0 or number == 1)
    invariant every other in 0..number {
      adrift[other] < adrift[thickest] or (adrift[other] == adrift[thickest] and other <= thickest)
    }

    if adrift[number] >= adrift[thickest] { thickest = number }
  }

  thickest
}
