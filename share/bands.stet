// River levels, and the bands that a station's range is divided into.

pub type Metres = Decimal(3)

// A gauge may read below its zero, or in metres above the sea.
pub type Level = Metres where -500 <= it <= 9_000, "Enter a level in metres, from -500 to 9,000."

pub type BandName = Text
  where not it.is_blank() and it.char_count() <= 24, "Enter a name of up to 24 characters."

pub type Needed = Int where 1 <= it <= 20, "Choose from 1 to 20."

pub const max_bands = 12

// A band with no `from` or no `below` is open at that end. `id` tells a form's rows apart.
pub data Band { key id: Int, name: BandName, from: Level?, below: Level?, needed: Needed }

// A station's bands, from the lowest up. There may be levels between them that are in none.
pub type Bands = List<Band> where are_in_order(it)

pub fn Band.contains(self, level: Level) -> Bool {
  // Every other claim about bands rests on this function, so it gets one in the user's terms.
  claim result
    == not ((@from is some(low) and level < low) or (@below is some(high) and level >= high))

  (@from else level) <= level and (@below is none or level < (@below else level))
}

pub fn Band.is_empty(self) -> Bool { @from is some(low) and @below is some(high) and high <= low }

pub fn Band.is_under(self, other: Band) -> Bool {
  @below is some(top) and other.from is some(bottom) and top <= bottom
}

pub fn are_in_order(bands: [Band]) -> Bool {
  for upper in 0..bands.size {
    if bands[upper].is_empty() { return false }
    for lower in 0..upper {
      if not bands[lower].is_under(bands[upper]) { return false }
    }
  }

  true
}

// Returns the position of the band that contains `level`.
pub fn band_at(bands: Bands, level: Level) -> Size? {
  // It's that band and no other, so no level is in two.
  claim every i in 0..bands.size { bands[i].contains(level) == (result == i) }
  claim if result is some(found) { found < bands.size }

  bands.find_where(band => band.contains(level))
}
