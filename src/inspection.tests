import random
import ./hopper { Hopper }
import ./samples { grade, measured, round_stone, split_at, standard }
import ./units { Tally }

// Inspects a load whose passes give these measurements. The load cell agrees with the quick one,
// unless `rough` is given.
fn finding(
  quick: Measurement?,
  careful: Measurement?,
  shadow: Int = 4_000,
  rough: Weight? = none,
) -> Finding {
  reading = Reading { value: rough else quick?.weight.value else carat, uncertainty: 20 }
  inspect(standard(), shadow, reading, pass => if pass is :quick { quick } else { careful })
}

test "only a stone that could be borderline is measured again" {
  (clear, borderline, careful) =
    (measured(6_000, 100), measured(5_004, 100), measured(5_003, 99, 2))
  expect finding(clear, careful) == :single(Inspected { measured: clear, was_remeasured: false })
  expect finding(borderline, careful)
    == :single(Inspected { measured: careful, was_remeasured: true })
}

test "the rough weight decides on a second pass, whichever way the quick one errs" {
  for (weight, was_remeasured) in [(4_945, false), (4_946, true), (5_053, true), (5_054, false)] {
    quick = measured(weight + each(-5, 0, 5), 100)
    expect finding(quick, measured(weight, 100, 2), rough: weight) is :single(stone)
      and stone.was_remeasured == was_remeasured
  }
}

test "a load goes back if either pass doesn't settle" {
  expect finding(none, measured(6_000, 100)) == :misfeed(:unsettled)
  expect finding(measured(5_004, 100), none) == :misfeed(:unsettled)
}

test "a shadow that's too long for its weight is two stones" {
  expect finding(measured(carat, 100), none, shadow: 5_900) is :single(_)
  expect finding(measured(carat, 100), none, shadow: 6_000) == :misfeed(:double)
}

test "every double that the hopper feeds is caught, and no single stone is taken for one" {
  // The last few stones of a parcel differ the most, so this runs many small parcels.
  average = each(200, 260, 700, carat, 30 * carat)
  for seed in 0..600 {
    var stones = Hopper(Tally { stones: 4, weight: 4 * average }, seed)
    while not stones.is_empty() {
      load = stones.feed()
      var rng = random.new(load.noise_seed)
      quick = instruments.measure(load, :quick, edit rng) else continue
      expect is_double(instruments.shadow(load), quick.weight.value) == (load.stones.size == 2)
    }
  }
}

// Feeds one stone over and over. Its recorded weights have to add up to the truth, but for chance.
// A parcel may hold nothing but such stones, so no other weight can be relied on to make up for it.
fn expect_no_lean(boundaries: Boundaries, weight: Weight, feeds: Int) {
  var rng = random.new(weight), errors = List<Weight>()
  for _ in 0..feeds {
    load = Load { stones: [round_stone(weight)], noise_seed: rng.next() }
    if inspect_load(boundaries, load) is :single(stone) {
      errors.push(stone.measured.weight.value - weight)
    }
  }

  // Chance strays by six standard deviations about twice in a billion tries.
  expect errors.size > feeds * 9 / 10
  expect errors.sum().abs() <= 6 * errors.sum(error => error * error).isqrt()
}

// This reaches well past the last stone that's remeasured, since a lean can hide at that edge too.
test "a stone's recorded weight leans neither way, however far it is from a boundary" {
  set_time_limit(120s)
  weight = each(200, 400_000)
  for distance in -150..=150 by 3 { expect_no_lean(split_at(weight + distance), weight, 10_000) }
}

type StoneWeight = Int where 200 <= it <= 400_000
type Distance = Int where 0 <= it < 100
type NearTint = Int where 380 <= it <= 420

test "a stone's weight leans neither way between two boundaries, or where they meet one of color" (
  weight: StoneWeight,
  below: Distance,
  above: Distance,
  tint: NearTint,
) {
  (low, high) = (weight - below, weight + 1 + above)
  boundaries = Boundaries("corners", [
    grade("a", (0, low), (0, tint)),
    grade("b", (low, 1_000_000), (0, tint)),
    grade("c", (0, high), (tint, 1_000)),
    grade("d", (high, 1_000_000), (tint, 1_000)),
  ])
  expect_no_lean(boundaries, weight, 2_000)
}
