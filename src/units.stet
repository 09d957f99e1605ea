// Names, and the two things that the machine measures.

// A weight in steps of 0.0001 ct, which is the finest that the balance shows.
pub type Weight = Int
pub const carat = 10_000

// A tint, from 0 for colorless.
pub type Color = Int

// The instruments read from 0 up to these values, which aren't included.
pub const weight_range = 100 * carat
pub const color_range = 1_000

// The true value is no further than `uncertainty` from `value`.
pub data Reading { value: Int, uncertainty: Size }

pub spec fn could_be(reading: Reading, value: Int) -> Bool {
  -reading.uncertainty <= value - reading.value <= reading.uncertainty
}

pub data Measurement { weight: Reading, color: Reading }

// Whether every stone that could have given this measurement is within the instruments' range.
pub spec fn Measurement.is_in_range(self) -> Bool {
  is_within(@weight, weight_range) and is_within(@color, color_range)
}

spec fn is_within(reading: Reading, range: Int) -> Bool {
  reading.uncertainty <= reading.value < range - reading.uncertainty
}

// A number of stones and their total weight, or the difference between two of those.
pub data Tally { stones: Int = 0, weight: Weight = 0 }

pub fn Tally.add_stone(edit self, weight: Weight) {
  @stones += 1
  @weight += weight
}

pub fn Tally.plus(self, other: Tally) -> Tally {
  Tally { stones: @stones + other.stones, weight: @weight + other.weight }
}

pub fn Tally.minus(self, other: Tally) -> Tally {
  Tally { stones: @stones - other.stones, weight: @weight - other.weight }
}

pub type Name = Text where is_name(it)

fn is_name(text: Str) -> Bool {
  1 <= text.size <= 32
    and text.bytes.all(c => c is 'a'..='z' | 'A'..='Z' | '0'..='9' | '-' | '_' | '.' | '/')
}

type Carats = Decimal(4)

pub fn carats(weight: Weight) -> Text { Carats.units(weight).text() }

pub fn amounts(tally: Tally) -> Text { "stones={tally.stones} carats={carats(tally.weight)}" }

// Returns none for a number that would have to be rounded.
pub fn read_carats(text: Str) -> Weight? { Carats.read(text)?.units }

expect carats(12_340) == "1.2340"
expect carats(-5) == "-0.0005"
expect read_carats("1.5") == 15_000
expect read_carats("0.00001") is none
