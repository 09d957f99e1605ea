import random
import ./hopper { Hopper }
import ./samples { measured, standard }
import ./units { Tally }

// Inspects a load whose passes give these measurements.
fn finding(quick: Measurement?, careful: Measurement?, shadow: Int = 4_000) -> Finding {
  inspect(standard(), shadow, pass => if pass is :quick { quick } else { careful })
}

test "only a borderline stone is measured again" {
  (clear, borderline, careful) =
    (measured(6_000, 100), measured(5_004, 100), measured(5_003, 99, 2))
  expect finding(clear, careful) == :single(Inspected { measured: clear, was_remeasured: false })
  expect finding(borderline, careful)
    == :single(Inspected { measured: careful, was_remeasured: true })
}

test "a load goes back if either pass doesn't settle" {
  expect finding(none, measured(6_000, 100)) == :misfeed(:unsettled)
  expect finding(measured(5_004, 100), none) == :misfeed(:unsettled)
}

test "a shadow that's too long for its weight is two stones" {
  expect finding(measured(carat, 100), none, shadow: 5_900) is :single(_)
  expect finding(measured(carat, 100), none, shadow: 6_000) == :misfeed(:double)
}

test "every double that the hopper feeds is caught, and no single stone is taken for one" {
  // The last few stones of a parcel differ the most, so this runs many small parcels.
  average = each(200, 260, 700, carat, 30 * carat)
  for seed in 0..600 {
    var stones = Hopper(Tally { stones: 4, weight: 4 * average }, seed)
    while not stones.is_empty() {
      load = stones.feed()
      var rng = random.new(load.noise_seed)
      quick = instruments.measure(load, :quick, edit rng) else continue
      expect is_double(instruments.shadow(load), quick.weight.value) == (load.stones.size == 2)
    }
  }
}
