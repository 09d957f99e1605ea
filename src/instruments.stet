// Plays the balance, the color sensor, the light gate and the load cell, with their errors.
import math { tau }
import random
import ./balance { Stillness, swings_about }
import ./hopper { Load }
import ./units { color_range, could_be, Measurement, Reading, Weight }

// Every load gets a quick pass. A careful one waits longer, and is more exact.
pub table Pass | swings: Int | max_spread: Weight | color_uncertainty: Size {
  quick        | 1           | 30                 | 10
  careful      | 2           | 6                  | 3
}

// A quick pass's weight is never less certain than this. The balance reads the middle of its
// samples, so it can be off by half of their spread, rounded up, and by the noise in one.
pub const max_quick_uncertainty = (Pass.quick.max_spread + 1) / 2 + balance.noise

const rough_uncertainty = 20  // The load cell is within 0.002 ct.

const samples_per_weighing = 48  // The balance gives up after this many.
const damping = 0.7              // The part of its swing that the pan keeps from sample to sample.

// A draft keeps the pan swinging by this much for a whole weighing.
const draft_swing = 100.0
const draft_chance = 0.02

// The length of the load's shadow at the light gate, in micrometers. Stones slide end to end.
pub fn shadow(load: Load) -> Int { load.stones.sum(stone => stone.length) }

// A load cell in the chute weighs each load on its way to the pan. It's rougher than the balance,
// but needn't settle, and its errors have nothing to do with the balance's.
pub fn rough_weight(load: Load, edit rng: random.Rng) -> Reading {
  claim could_be(result, load.stones.sum(stone => stone.weight))

  error = rng.between(-rough_uncertainty, rough_uncertainty)
  Reading { value: load.stones.sum(stone => stone.weight) + error, uncertainty: rough_uncertainty }
}

// Returns none if the balance doesn't settle.
pub fn measure(load: Load, pass: Pass, edit rng: random.Rng) -> Measurement? {
  // The truth is within each reading's uncertainty, and that's small. A weight's is half of the
  // pass's `max_spread` plus `balance.noise`, which is 30 / 2 + 2 = 17, or 6 / 2 + 2 = 5.
  claim if result is some(Measurement { weight, color }) {
    could_be(weight, load.stones.sum(stone => stone.weight))
      and (load.stones.size != 1 or could_be(color, load.stones[0].color))
      and weight.uncertainty <= (if pass is :quick { 17 } else { 5 })
      and color.uncertainty <= (if pass is :quick { 10 } else { 3 })
  }

  // No grade reaches past the instruments' range, so a reading that did would look borderline.
  claim if result is some(measured) and load.stones.size == 1 { measured.is_in_range() }

  samples = pan_samples(load.stones.sum(stone => stone.weight), edit rng)
  weight =
    try balance.settle(samples, Stillness { swings: pass.swings, max_spread: pass.max_spread })

  uncertainty = pass.color_uncertainty
  color = load.stones.sum(stone => stone.color) / load.stones.size
  sensed = color + rng.between(-uncertainty, uncertainty)

  // The sensor's scale ends, and no stone lies beyond it.
  value = sensed.clamp(uncertainty, color_range - 1 - uncertainty)
  Measurement { weight, color: Reading { value, uncertainty } }
}

fn pan_samples(weight: Weight, edit rng: random.Rng) -> List<Weight> {
  claim swings_about(result, weight)

  first_swing = F64(weight) / 20.0 + 200.0
  lasting_swing = if rng.chance(draft_chance) { draft_swing } else { 0.0 }
  phase = tau * rng.float()

  // Where the pan is at a swing's first two samples. The other two mirror them.
  positions = [phase.cos(), (phase + tau / F64(balance.samples_per_swing)).cos()]
  var is_above = positions[0] > 0.0, is_next_above = positions[1] > 0.0
  var samples = List<Weight>()
  for at in 0..samples_per_weighing {
    invariant at < 2 or is_on_side(samples[at - 2], weight, not is_above)
    invariant at < 1 or is_on_side(samples[at - 1], weight, not is_next_above)

    swing = (first_swing * damping.powi(at) + lasting_swing) * positions[at % 2].abs()
    samples.push(pan_sample(weight, swing, is_above, edit rng))
    is_above = replace(edit is_next_above, not is_above)
  }

  samples
}

fn pan_sample(weight: Weight, swing: F64, is_above: Bool, edit rng: random.Rng) -> Weight {
  claim is_on_side(result, weight, is_above)

  offset = swing.round().to_int(low: 0) else panic("a swing is a small part of the balance's range")
  noise = rng.between(-balance.noise, balance.noise)
  if is_above { weight + offset + noise } else { weight - offset + noise }
}

spec fn is_on_side(sample: Int, weight: Int, is_above: Bool) -> Bool {
  if is_above { sample >= weight - balance.noise } else { sample <= weight + balance.noise }
}
