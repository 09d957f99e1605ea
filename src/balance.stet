// Turns the samples from a swinging pan into a weight.
import ./units { could_be, Reading, Weight }

// The pan swings to and fro once in this many samples.
pub const samples_per_swing = 4

// The most that electrical noise adds to a sample or takes from it.
pub const noise: Weight = 2

// The pan has settled once its samples stay within `max_spread` for this many whole swings. Part of
// a swing won't do, since the pan also looks still as it turns.
pub data Stillness { swings: Int, max_spread: Weight } where swings >= 1

// Whether samples that are half a swing apart lie on either side of this weight, but for noise.
pub spec fn swings_about(samples: [Weight], weight: Int) -> Bool {
  every at in 2..samples.size {
    min(samples[at - 2], samples[at]) - noise <= weight <= max(samples[at - 2], samples[at]) + noise
  }
}

// Returns none if the pan never settles.
pub fn settle(samples: [Weight], stillness: Stillness) -> Reading? {
  claim if result is some(reading) {
    reading.uncertainty <= (stillness.max_spread + 1) / 2 + noise and every weight: Int {
      if swings_about(samples, weight) { could_be(reading, weight) }
    }
  }

  size = stillness.swings * samples_per_swing
  for end in size..=samples.size {
    window = samples[end - size..end].sorted()
    (low, high) = (window[0], window[size - 1])
    if high - low <= stillness.max_spread { return reading_between(low, high) }
  }

  none
}

// A whole swing passes both sides of the true weight, so that lies between the extremes.
fn reading_between(low: Weight, high: Weight) -> Reading {
  require low <= high

  // Always rounding one way would add up to carats over a large parcel.
  value = (low + high).mul_div(1, 2, :half_even) else panic("half of an Int is an Int")
  Reading { value, uncertainty: max(high - value, value - low) + noise }
}
