// The cores that the student has kept. Other modules can't write `cores`, so a kept core stays as
// it was until it's discarded.
import ./core { Core }
import ./sediment { SlideNumber }

// Seas are numbered from 1.
pub type SeaNumber = Int

pub table Letter | title: Str {
  a              | "A"
  b              | "B"
  c              | "C"
  d              | "D"
  e              | "E"
  f              | "F"
}

// `time` is when it was kept, and `slide_count` is how many slides its sea had had by then. The
// time alone couldn't say that, since a paused sea can be both cored and poked.
pub data Kept { key letter: Letter, sea: SeaNumber, core: Core, time: F64, slide_count: Int }

pub fn Kept.predates(self, slide: SlideNumber) -> Bool { @slide_count < slide }

// It's from an earlier sea, or from the same one and no farther out.
spec fn Kept.stands_before(self, sea: SeaNumber, core: Core) -> Bool {
  @sea < sea or (@sea == sea and @core.column <= core.column)
}

// `datum` is the slide that the cores are lined up on, or none if their tops are level.
pub type Rack { pub readonly cores: List<Kept> = [], pub readonly datum: SlideNumber? = none }
  claim @datum is none or @cores.any(kept => kept.core.has(@datum))
  // The cores stand by sea and then in order of distance, and no two share a letter.
  claim every right in 0..@cores.size {
    every left in 0..right {
      @cores[left].stands_before(@cores[right].sea, @cores[right].core)
        and @cores[left].letter != @cores[right].letter
    }
  }

pub fn Rack.new() -> Rack {
  claim result.cores.is_empty()

  Rack {}
}

spec fn Rack.is_taken(self, letter: Letter) -> Bool { @cores.any(kept => kept.letter == letter) }

// It's none when the rack is full.
pub fn Rack.free_letter(self) -> Letter? {
  claim if result is some(free) {
    not @is_taken(free) and every letter: Letter { Int(letter) >= Int(free) or @is_taken(letter) }
  } else {
    every letter: Letter { @is_taken(letter) }
  }

  Letter.all.first_where(letter => @find(letter) is none)
}

pub fn Rack.find(self, letter: Letter) -> read Kept? {
  claim if result is some(kept) { kept.letter == letter } else { not @is_taken(letter) }

  @cores.first_where(kept => kept.letter == letter)
}

// Where a new core stands: after those of earlier seas, and those of its own that are no farther
// out.
fn Rack.place_for(self, sea: SeaNumber, core: Core) -> Int {
  claim 0 <= result <= @cores.size
  claim every place, kept in @cores { (place < result) == kept.stands_before(sea, core) }

  @cores.find_where(kept => (kept.sea, kept.core.column) > (sea, core.column)) else @cores.size
}

pub fn Rack.keep(edit self, sea: SeaNumber, core: Core, time: F64, slide_count: Int) {
  spec place = (old self).place_for(sea, core)
  claim if (old self).free_letter() is some(letter) {
    kept = Kept { letter, sea, core, time, slide_count }
    identical(@cores, (old @cores)[..place] + [kept] + (old @cores)[place..])
      and @datum == old @datum
  } else {
    identical(self, old self)
  }

  letter = @free_letter() else return
  @cores.insert(@place_for(sea, core), Kept { letter, sea, core, time, slide_count })
}

pub fn Rack.discard(edit self, letter: Letter) {
  claim identical(@cores, (old @cores).filter(kept => kept.letter != letter))
  claim @datum == if @has(old @datum) { old @datum } else { none }

  datum = @datum.take()
  @cores.retain(kept => kept.letter != letter)
  @line_up_on(datum)
}

pub fn Rack.has(self, slide: SlideNumber?) -> Bool { @cores.any(kept => kept.core.has(slide)) }

pub fn Rack.line_up_on(edit self, slide: SlideNumber?) {
  claim identical(@cores, old @cores)
  claim @datum == if @has(slide) { slide } else { none }

  @datum = if @has(slide) { slide } else { none }
}

// Each slide that a kept core has, newest first.
pub fn Rack.slides(self) -> List<SlideNumber> {
  claim every slide: SlideNumber { result.has(slide) == @has(slide) }
  claim is_newest_first(result)

  var slides = List<SlideNumber>()
  for place, kept in @cores {
    for index, band in kept.core.bands {
      invariant every slide: SlideNumber {
        slides.has(slide)
          == (@cores[..place].any(done => done.core.has(slide))
            or kept.core.bands[..index].any(done => done.slide == slide))
      }

      if band.slide is some(slide) { add_in_order(edit slides, slide) }
    }
  }

  slides
}

spec fn is_newest_first(slides: [SlideNumber]) -> Bool {
  every older in 0..slides.size {
    every newer in 0..older { slides[newer] > slides[older] }
  }
}

fn add_in_order(edit slides: List<SlideNumber>, added: SlideNumber) {
  proved require is_newest_first(slides)
  claim is_newest_first(slides)
  claim every slide: SlideNumber {
    slides.has(slide) == (slide == added or (old slides).has(slide))
  }

  if slides.has(added) { return }
  slides.insert(slides.find_where(slide => slide < added) else slides.size, added)
}
