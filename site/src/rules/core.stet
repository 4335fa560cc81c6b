// A core is one column of the bed, divided into bands wherever the slide that laid it changes.
import ./grains { Grain }
import ./sediment { Column, Deposit, Sediment, SlideNumber, count_laid, is_oldest_first }

// Grains that lie together and came with the same slide, from the bottom up.
pub data Band { slide: SlideNumber?, deposits: List<Deposit> }

// The bands are listed from the bottom up too.
pub type Core { pub readonly column: Column, pub readonly bands: List<Band> }
  claim is_oldest_first(deposits_in(@bands))
  // Each band names the slide that laid all of its grains, and isn't split for no reason.
  claim every band in @bands {
    not band.deposits.is_empty() and band.deposits.all(deposit => deposit.slide == band.slide)
  }
  claim every upper in 1..@bands.size { @bands[upper - 1].slide != @bands[upper].slide }

pub spec fn deposits_in(bands: [Band]) -> [Deposit] { bands.flat_map(band => band.deposits) }

// How many grains lie under a band.
pub spec fn level_of(bands: [Band], index: Int) -> Int {
  bands[..index].sum(band => band.deposits.size)
}

pub fn Core.new(sediment: Sediment, column: Column) -> Core {
  // It has just the grains that survive in the column, in the order that they landed.
  claim result.column == column
  claim deposits_in(result.bands) == sediment.bed[column]
  claim every band in result.bands {
    if band.slide is some(number) { count_laid(sediment.bed[column], number) > 0 }
  }

  var bands = List<Band>()
  for level, deposit in sediment.bed[column] {
    invariant deposits_in(bands) == sediment.bed[column][..level]

    if bands.last() is some(top) and top.slide == deposit.slide {
      bands[bands.size - 1].deposits.push(deposit)
    } else {
      bands.push(Band { slide: deposit.slide, deposits: [deposit] })
    }
  }

  Core { column, bands }
}

pub fn Core.length(self) -> Int {
  claim result == deposits_in(@bands).size

  @bands.sum(band => band.deposits.size)
}

pub fn Core.has(self, slide: SlideNumber?) -> Bool {
  claim result == any band in @bands { band.slide == slide }

  @bands.any(band => band.slide == slide)
}

pub fn Core.has_poured(self) -> Bool { @has(none) }

// The size of each grain, from the bottom up.
pub fn Core.grains(self) -> List<Grain> {
  claim result == deposits_in(@bands).map(deposit => deposit.grain)

  @bands.flat_map(band => band.deposits).map(deposit => deposit.grain)
}
