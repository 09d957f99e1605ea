// Turns the samples from a swinging pan into a weight.
import ./units { Reading, Weight }

// The pan swings to and fro once in this many samples.
pub const samples_per_swing = 4

// The most that electrical noise adds to a sample or takes from it.
pub const noise: Weight = 2

// The pan has settled once its samples stay within `max_spread` for this many whole swings. Part of
// a swing won't do, since the pan also looks still as it turns.
pub data Stillness { swings: Int, max_spread: Weight } where swings >= 1

// Returns none if the pan never settles.
pub fn settle(samples: [Weight], stillness: Stillness) -> Reading? {
  size = stillness.swings * samples_per_swing
  for end in size..=samples.size {
    window = samples[end - size..end].sorted()
    (low, high) = (window[0], window[size - 1])
    if high - low <= stillness.max_spread { return reading_between(low, high) }
  }

  none
}

// A whole swing passes both sides of the true weight, so that lies between the extremes.
fn reading_between(low: Weight, high: Weight) -> Reading {
  require low <= high

  // Always rounding one way would add up to carats over a large parcel.
  value = (low + high).mul_div(1, 2, :half_even) else panic("half of an Int is an Int")
  Reading { value, uncertainty: max(high - value, value - low) + noise }
}
