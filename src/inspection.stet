// Decides what to do with the load on the pan, from what the instruments say about it.
import random
import ./grading { Boundaries, surely_belongs }
import ./hopper { Load, Stone }
import ./instruments { Pass }
import ./units { carat, could_be, Measurement, Reading, Weight }

// No single stone is this long, as a percentage of a round one of the same weight. At one carat,
// that's 125% of `hopper.one_carat_length`, or 5_962 micrometers, which is the figure in the claims
// below. One stone of that weight is 5_500 at most, and a pair is over 6_300, even if one of them
// has ten times the other's weight.
const double_length_percent = 125

pub data Inspected { measured: Measurement, was_remeasured: Bool }

// Why a load goes back to the hopper, without being counted.
pub type Misfeed = double | unsettled

pub type Finding = single(Inspected) | misfeed(Misfeed)

// Takes a load past the instruments.
pub fn inspect_load(boundaries: Boundaries, load: Load) -> Finding {
  proved require load.is_sieved()

  // Two stones are never taken for one, nor one for two.
  claim if result is :single(_) { load.stones.size == 1 }
  claim if result is :misfeed(:double) { load.stones.size == 2 }

  // What's recorded about a stone is true of it.
  claim if result is :single(Inspected { measured, .. }) {
    every stone in load.stones {
      could_be(measured.weight, stone.weight) and could_be(measured.color, stone.color)
    }
  }

  // It's also within the range that the grades cover.
  claim if result is :single(Inspected { measured, .. }) { measured.is_in_range() }

  // No stone is left borderline without a second pass.
  claim if result is :single(Inspected { measured, was_remeasured: false }) {
    any grade in boundaries.grades { surely_belongs(grade, measured) }
  }

  // It gets one exactly when its color, and the weights near its rough one, leave no grade certain.
  // So the balance's reading has no say. "Near" is within 20 + 2 * 17 = 54 steps of 0.0001 ct: the
  // load cell's uncertainty, and twice a quick pass's, as `could_be_borderline` explains.
  claim if result is :single(Inspected { was_remeasured, .. }) {
    any instruments.rough_weight(weighed_load, _) returned rough {
      any instruments.measure(measured_load, pass, _) returned some(first) {
        near = Measurement {
          weight: Reading { value: rough.value, uncertainty: 54 },
          color: first.color,
        }

        weighed_load == load
          and measured_load == load
          and pass is :quick
          and near.is_in_range()
          and was_remeasured == every grade in boundaries.grades { not surely_belongs(grade, near) }
      }
    }
  }

  prove if load.stones.size == 2 { is_long_pair(load.stones[0], load.stones[1]) } by {
    pairs_are_long(load.stones[0], load.stones[1])
  }

  // The load cell needs a stream of its own. If it drew from `rng`, it would shift the draws of
  // both passes, and change the readings that every seed gives. If it repeated `rng`'s draws, its
  // error would be tied to the balance's, and choosing second passes by it could make the total
  // drift.
  var rng = random.new(load.noise_seed), chute_rng = random.stream(load.noise_seed, 1)
  rough = instruments.rough_weight(load, edit chute_rng)
  inspect(
    boundaries,
    instruments.shadow(load),
    rough,
    pass => instruments.measure(load, pass, edit rng),
  )
}

// `measure` returns none if the balance doesn't settle.
fn inspect(
  boundaries: Boundaries,
  shadow: Int,
  rough: Reading,
  measure: fn(Pass) -> Measurement?,
) -> Finding {
  quick = measure(:quick) else return :misfeed(:unsettled)
  if is_double(shadow, quick.weight.value) { return :misfeed(:double) }
  if not could_be_borderline(boundaries, rough, quick.color) {
    return :single(Inspected { measured: quick, was_remeasured: false })
  }

  careful = measure(:careful) else return :misfeed(:unsettled)
  :single(Inspected { measured: careful, was_remeasured: true })
}

// Whether any weight that a quick pass might read for this stone could leave no grade certain.
//
// The weight that it did read mustn't decide. Near a boundary, that would keep the readings that
// err away from it and replace those that err toward it, and the parcel's total would drift.
fn could_be_borderline(boundaries: Boundaries, rough: Reading, color: Reading) -> Bool {
  // A reading can be off by its uncertainty, and then reaches as far again.
  uncertainty = rough.uncertainty + 2 * instruments.max_quick_uncertainty
  boundaries.grade_of(Measurement { weight: Reading { ..rough, uncertainty }, color }) is none
}

// Two stones cast a longer shadow than one stone of their total weight. A stone's weight goes with
// the cube of its length.
fn is_double(shadow: Int, weight: Weight) -> Bool {
  // 5_962 is `longest_carat`: 4_770 * 125 / 100, rounded down.
  claim result == (cube(shadow) * carat > cube(5_962) * weight)

  longest_carat = hopper.one_carat_length * double_length_percent / 100
  i128(shadow.pow(3)) * carat > i128(longest_carat.pow(3)) * weight
}

spec fn cube(length: Int) -> Int { length * length * length }

// Whether these look like two stones, even if a quick pass weighs them as high as it can, which is
// 17 over (`instruments.max_quick_uncertainty`).
spec fn is_long_pair(a: Stone, b: Stone) -> Bool {
  cube(a.length + b.length) * carat > cube(5_962) * (a.weight + b.weight + 17)
}

proof fn pairs_are_long(a: Stone, b: Stone) {
  require a.weight <= 10 * b.weight, b.weight <= 10 * a.weight
  claim is_long_pair(a, b)

  // Neither stone is over 8/3 as long as the other, and the shadow is shortest at that ratio.
  // That's just above the cube root of 10, times 5.5 / 4.5 for the longest and shortest shapes.
  cubes_keep_order(3 * a.length, 8 * b.length)
  cubes_keep_order(3 * b.length, 8 * a.length)  // Either stone may be the longer.
}

proof fn cubes_keep_order(a: Int, b: Int) {
  require b >= 0, cube(a) < cube(b)
  claim a <= b
}
