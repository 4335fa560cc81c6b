// The cores that the student has kept. Other modules can't write `cores`, so a kept core stays as
// it was until it's discarded.
import ./core { Core }
import ./sediment { SlideNumber }

// Seas are numbered from 1.
pub type SeaNumber = Int

// Each sea numbers its slides from 1, so the rack needs both numbers to tell them apart.
pub data SlideId { sea: SeaNumber, number: SlideNumber }

fn SlideId.is_before(self, other: SlideId) -> Bool {
  @sea < other.sea or (@sea == other.sea and @number < other.number)
}

pub table Letter | title: Str {
  a              | "A"
  b              | "B"
  c              | "C"
  d              | "D"
  e              | "E"
  f              | "F"
}

// `time` is when it was kept, and `spent` has the slides of its sea that were spent by then. Any
// other might still have been on its way.
pub data Kept { key letter: Letter, sea: SeaNumber, core: Core, time: F64, spent: Set<SlideNumber> }

pub fn Kept.has(self, slide: SlideId) -> Bool {
  claim result == (@sea == slide.sea and any band in @core.bands { band.slide == slide.number })

  @sea == slide.sea and @core.has(slide.number)
}

// It's from an earlier sea, or from the same one and no farther out.
spec fn Kept.stands_before(self, sea: SeaNumber, core: Core) -> Bool {
  @sea < sea or (@sea == sea and @core.column <= core.column)
}

// What the cores are lined up on.
pub type Datum = tops | slide(SlideId)

pub type Rack { pub readonly cores: List<Kept> = [], pub readonly datum: Datum = :tops }
  claim if @datum is :slide(slide) { @cores.any(kept => kept.has(slide)) }
  // The cores stand by sea and then in order of distance, and no two share a letter.
  claim every right in 0..@cores.size {
    every left in 0..right {
      @cores[left].stands_before(@cores[right].sea, @cores[right].core)
        and @cores[left].letter != @cores[right].letter
    }
  }

pub fn Rack.new() -> Rack {
  claim result.cores.is_empty()

  Rack {}
}

spec fn Rack.is_taken(self, letter: Letter) -> Bool { @cores.any(kept => kept.letter == letter) }

// It's none when the rack is full.
pub fn Rack.free_letter(self) -> Letter? {
  claim if result is some(free) {
    not @is_taken(free) and every letter: Letter { Int(letter) >= Int(free) or @is_taken(letter) }
  } else {
    every letter: Letter { @is_taken(letter) }
  }

  Letter.all.first_where(letter => @find(letter) is none)
}

pub fn Rack.find(self, letter: Letter) -> read Kept? {
  claim if result is some(kept) { kept.letter == letter } else { not @is_taken(letter) }

  @cores.first_where(kept => kept.letter == letter)
}

// Where a new core stands: after those of earlier seas, and those of its own that are no farther
// out.
fn Rack.place_for(self, sea: SeaNumber, core: Core) -> Int {
  claim 0 <= result <= @cores.size
  claim every place, kept in @cores { (place < result) == kept.stands_before(sea, core) }

  @cores.find_where(kept => (kept.sea, kept.core.column) > (sea, core.column)) else @cores.size
}

pub fn Rack.keep(edit self, sea: SeaNumber, core: Core, time: F64, spent: Set<SlideNumber>) {
  spec place = (old self).place_for(sea, core)
  claim if (old self).free_letter() is some(letter) {
    kept = Kept { letter, sea, core, time, spent }
    identical(@cores, (old @cores)[..place] + [kept] + (old @cores)[place..])
      and @datum == old @datum
  } else {
    identical(self, old self)
  }

  letter = @free_letter() else return
  @cores.insert(@place_for(sea, core), Kept { letter, sea, core, time, spent })
}

pub fn Rack.discard(edit self, letter: Letter) {
  claim identical(@cores, (old @cores).filter(kept => kept.letter != letter))
  claim @datum == if old @datum is :slide(slide) and @has(slide) { old @datum } else { :tops }

  datum = replace(edit @datum, :tops)
  @cores.retain(kept => kept.letter != letter)
  @line_up_on(datum)
}

pub fn Rack.has(self, slide: SlideId) -> Bool { @cores.any(kept => kept.has(slide)) }

pub fn Rack.has_poured(self) -> Bool { @cores.any(kept => kept.core.has_poured()) }

pub fn Rack.spans_seas(self) -> Bool { @cores.first()?.sea != @cores.last()?.sea }

// A slide that no kept core has can't be lined up on, and leaves the tops level.
pub fn Rack.line_up_on(edit self, datum: Datum) {
  claim identical(@cores, old @cores)
  claim @datum == if datum is :slide(slide) and @has(slide) { datum } else { :tops }

  @datum = if datum is :slide(slide) and @has(slide) { datum } else { :tops }
}

// Each slide that a kept core has, newest first.
pub fn Rack.slides(self) -> List<SlideId> {
  claim every slide: SlideId { result.has(slide) == @has(slide) }
  claim is_newest_first(result)

  var slides = List<SlideId>()
  for place, kept in @cores {
    for index, band in kept.core.bands {
      invariant every slide: SlideId {
        slides.has(slide)
          == (@cores[..place].any(done => done.has(slide))
            or (kept.sea == slide.sea
              and kept.core.bands[..index].any(done => done.slide == slide.number)))
      }

      if band.slide is some(number) { add_in_order(edit slides, SlideId { sea: kept.sea, number }) }
    }
  }

  slides
}

spec fn is_newest_first(slides: [SlideId]) -> Bool {
  every older in 0..slides.size {
    every newer in 0..older { slides[older].is_before(slides[newer]) }
  }
}

fn add_in_order(edit slides: List<SlideId>, added: SlideId) {
  proved require is_newest_first(slides)
  claim is_newest_first(slides)
  claim every slide: SlideId {
    slides.has(slide) == (slide == added or (old slides).has(slide))
  }

  if slides.has(added) { return }
  slides.insert(slides.find_where(slide => slide.is_before(added)) else slides.size, added)
}
