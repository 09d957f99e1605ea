// Decides what to do with the load on the pan, from what the instruments say about it.
import ./grading { Boundaries }
import ./hopper
import ./instruments { Pass }
import ./units { carat, Measurement, Weight }

// No single stone is this long, as a percentage of a round one of the same weight.
const double_length_percent = 125

pub data Inspected { measured: Measurement, was_remeasured: Bool }

// Why a load goes back to the hopper, without being counted.
pub type Misfeed = double | unsettled

pub type Finding = single(Inspected) | misfeed(Misfeed)

// `measure` returns none if the balance doesn't settle.
pub fn inspect(boundaries: Boundaries, shadow: Int, measure: fn(Pass) -> Measurement?) -> Finding {
  quick = measure(:quick) else return :misfeed(:unsettled)
  if is_double(shadow, quick.weight.value) { return :misfeed(:double) }
  if boundaries.grade_of(quick) is not none {
    return :single(Inspected { measured: quick, was_remeasured: false })
  }

  careful = measure(:careful) else return :misfeed(:unsettled)
  :single(Inspected { measured: careful, was_remeasured: true })
}

// Two stones cast a longer shadow than one stone of their total weight. A stone's weight goes with
// the cube of its length.
fn is_double(shadow: Int, weight: Weight) -> Bool {
  longest_carat = hopper.one_carat_length * double_length_percent / 100
  i128(shadow.pow(3)) * carat > i128(longest_carat.pow(3)) * weight
}
