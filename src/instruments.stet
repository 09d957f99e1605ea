// Plays the balance, the color sensor and the light gate, with their errors.
import math { tau }
import random
import ./balance { Stillness }
import ./hopper { Load }
import ./units { Measurement, Reading, Weight }

// Every load gets a quick pass. A careful one waits longer, and is more exact.
pub table Pass | swings: Int | max_spread: Weight | color_uncertainty: Size {
  quick        | 1           | 30                 | 10
  careful      | 2           | 6                  | 3
}

const samples_per_weighing = 48  // The balance gives up after this many.
const damping = 0.7              // The part of its swing that the pan keeps from sample to sample.

// A draft keeps the pan swinging by this much for a whole weighing.
const draft_swing = 100.0
const draft_chance = 0.02

// The length of the load's shadow at the light gate, in micrometers. Stones slide end to end.
pub fn shadow(load: Load) -> Int { load.stones.sum(stone => stone.length) }

// Returns none if the balance doesn't settle.
pub fn measure(load: Load, pass: Pass, edit rng: random.Rng) -> Measurement? {
  samples = pan_samples(load.stones.sum(stone => stone.weight), edit rng)
  weight =
    try balance.settle(samples, Stillness { swings: pass.swings, max_spread: pass.max_spread })

  uncertainty = pass.color_uncertainty
  color = load.stones.sum(stone => stone.color) / load.stones.size
  Measurement {
    weight,
    color: Reading { value: color + rng.between(-uncertainty, uncertainty), uncertainty },
  }
}

fn pan_samples(weight: Weight, edit rng: random.Rng) -> List<Weight> {
  first_swing = F64(weight) / 20.0 + 200.0
  lasting_swing = if rng.chance(draft_chance) { draft_swing } else { 0.0 }
  phase = tau * rng.float()
  List.filled_by(samples_per_weighing, at => {
    angle = phase + tau * F64(at) / F64(balance.samples_per_swing)
    swing = (first_swing * damping.powi(at) + lasting_swing) * angle.cos()
    offset = swing.round().to_int() else panic("a swing is a small part of the balance's range")
    weight + offset + rng.between(-balance.noise, balance.noise)
  })
}
