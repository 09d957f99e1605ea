// Grading boundaries. Each grade is a rectangle, with weight on one side and color on the other.
import server/store
import ./rejection { Rejection }
import ./units { Color, color_range, could_be, Measurement, Name, Reading, Weight, weight_range }

const max_grades = 64

// The name of the tray for stones that need a person to grade them.
pub const review: Name = "review"

// The values from `from` up to `to`, which isn't included.
pub data Band { from: Int, to: Int } where from < to

pub data Grade { name: Name, weight: Band, color: Band }

// Whether a stone of exactly this weight and color belongs to the grade.
pub spec fn belongs(grade: Grade, weight: Int, color: Int) -> Bool {
  grade.weight.from <= weight < grade.weight.to and grade.color.from <= color < grade.color.to
}

fn Band.has(self, value: Int) -> Bool { @from <= value < @to }

fn Grade.has(self, weight: Weight, color: Color) -> Bool {
  @weight.has(weight) and @color.has(color)
}

pub type Boundaries { pub readonly name: Name, pub readonly grades: List<Grade> }
  // A stone's record gives its tray by name, so no two trays can have the same one.
  // allow(slow-guard): there are 64 grades at most.
  claim are_named_apart(@grades)

pub Boundaries is store.Row

pub fn Boundaries.new(name: Name, grades: [Grade]) -> Boundaries fails Rejection {
  // Any stone that the instruments can read belongs to a grade, and no stone belongs to two.
  claim succeeds
    == (has_no_gap(grades)
      and has_no_overlap(grades)
      and grades.size <= 64
      and are_named_apart(grades))
  claim if succeeds { result.name == name and result.grades == grades }

  check_names(grades)
  check_overlaps(grades)
  check_gaps(grades)
  Boundaries { name, grades: copy grades }
}

pub fn Boundaries.has_grade(self, name: Name) -> Bool { @grades.any(grade => grade.name == name) }

spec fn are_named_apart(grades: [Grade]) -> Bool {
  every j in 0..grades.size {
    grades[j].name != review and every i in 0..j { grades[i].name != grades[j].name }
  }
}

fn check_names(grades: [Grade]) {
  claim succeeds == (grades.size <= max_grades and are_named_apart(grades))

  if grades.size > max_grades {
    fail Rejection.invalid("there can be {max_grades} grades at most")
  }

  for at, grade in grades {
    if grade.name == review {
      fail Rejection.invalid("{review} is the tray for hand review")
    }

    if grades[..at].any(earlier => earlier.name == grade.name) {
      fail Rejection.invalid("two grades are named {grade.name}")
    }
  }
}

// ## Grading a stone

// Whether every stone that could have given this measurement belongs to the grade.
pub spec fn surely_belongs(grade: Grade, measured: Measurement) -> Bool {
  every weight: Int, color: Int {
    if could_be(measured.weight, weight) and could_be(measured.color, color) {
      belongs(grade, weight, color)
    }
  }
}

// Returns the position of the stone's grade, or none if the stone is borderline.
pub fn Boundaries.grade_of(self, measured: Measurement) -> Size? {
  claim match result {
    some(at) => at < @grades.size and surely_belongs(@grades[at], measured)
    none => every grade in @grades { not surely_belongs(grade, measured) }
  }

  @grades.find_where(grade => grade.covers(measured))
}

fn Grade.covers(self, measured: Measurement) -> Bool {
  claim result == surely_belongs(self, measured)

  Measurement { weight, color } = measured
  (lightest, palest) = (weight.value - weight.uncertainty, color.value - color.uncertainty)
  (heaviest, darkest) = (weight.value + weight.uncertainty, color.value + color.uncertainty)
  prove if surely_belongs(self, measured) {
    belongs(self, lightest, palest) and belongs(self, heaviest, darkest)
  }

  @has(lightest, palest) and @has(heaviest, darkest)
}

// Whether a stone that could have given this measurement belongs to the grade.
pub spec fn might_belong(grade: Grade, measured: Measurement) -> Bool {
  any weight: Int, color: Int {
    could_be(measured.weight, weight)
      and could_be(measured.color, color)
      and belongs(grade, weight, color)
  }
}

// Returns the grades that a person may give the stone, in the boundaries' order.
pub fn Boundaries.possible_grades(self, measured: Measurement) -> List<Name> {
  claim every name: Name { result.has(name) == @is_possible(name, measured) }

  @grades.filter(grade => grade.touches(measured)).map(grade => grade.name)
}

pub spec fn Boundaries.is_possible(self, name: Name, measured: Measurement) -> Bool {
  any grade in @grades { grade.name == name and might_belong(grade, measured) }
}

fn Grade.touches(self, measured: Measurement) -> Bool {
  claim result == might_belong(self, measured)

  // If any such stone belongs to the grade, then the lightest and palest that could does.
  Measurement { weight, color } = measured
  spec lightest = max(@weight.from, weight.value - weight.uncertainty)
  spec palest = max(@color.from, color.value - color.uncertainty)
  is_touched = @weight.touches(weight) and @color.touches(color)
  prove if is_touched {
    could_be(weight, lightest) and could_be(color, palest) and belongs(self, lightest, palest)
  }

  is_touched
}

fn Band.touches(self, reading: Reading) -> Bool {
  @from <= reading.value + reading.uncertainty and reading.value - reading.uncertainty < @to
}

// With accepted boundaries, a grade that's possible is certain unless another is possible too. So a
// stone is borderline just when its uncertainty spans two grades.
pub proof fn borderline_spans_two_grades(grades: [Grade], measured: Measurement) {
  require has_no_gap(grades), has_no_overlap(grades)
  require measured.is_in_range()

  claim (every grade in grades { not surely_belongs(grade, measured) }) == any j in 0..grades.size {
    any i in 0..j {
      might_belong(grades[i], measured) and might_belong(grades[j], measured)
    }
  }

  prove is_graded(grades, measured.weight.value, measured.color.value)
}

// ## Overlaps

spec fn are_apart(a: Grade, b: Grade) -> Bool {
  every weight: Int, color: Int {
    not (belongs(a, weight, color) and belongs(b, weight, color))
  }
}

spec fn has_no_overlap(grades: [Grade]) -> Bool {
  every j in 0..grades.size {
    every i in 0..j { are_apart(grades[i], grades[j]) }
  }
}

fn check_overlaps(grades: [Grade]) {
  claim succeeds == has_no_overlap(grades)

  for at, grade in grades {
    for earlier in grades[..at] {
      if shared_corner(earlier, grade) is some((weight, color)) {
        fail Rejection.overlap(earlier.name, grade.name, weight, color)
      }
    }
  }
}

// Returns the lightest, palest stone that belongs to both grades.
fn shared_corner(a: Grade, b: Grade) -> (Weight, Color)? {
  claim (result is none) == are_apart(a, b)

  (weight, color) = (max(a.weight.from, b.weight.from), max(a.color.from, b.color.from))
  prove (belongs(a, weight, color) and belongs(b, weight, color)) != are_apart(a, b)
  if a.has(weight, color) and b.has(weight, color) { (weight, color) } else { none }
}

// ## Gaps

spec fn is_graded(grades: [Grade], weight: Int, color: Int) -> Bool {
  any grade in grades { belongs(grade, weight, color) }
}

spec fn has_no_gap(grades: [Grade]) -> Bool {
  every weight in 0..weight_range {
    every color in 0..color_range { is_graded(grades, weight, color) }
  }
}

// A gap can only begin at zero or where a grade ends, so it's enough to try those corners.
fn check_gaps(grades: [Grade]) {
  claim succeeds == has_no_gap(grades)

  weights = starts(grades.map(grade => grade.weight), weight_range)
  colors = starts(grades.map(grade => grade.color), color_range)
  for at, weight in weights {
    invariant every done in weights[..at] {
      every color in colors { is_graded(grades, done, color) }
    }

    if colors.first_where(color => not grades.any(grade => grade.has(weight, color)))
        is some(color) {
      fail Rejection.gap(weight, color)
    }
  }

  prove every weight in 0..weight_range {
    every color in 0..color_range { is_graded(grades, weight, color) }
  } by {
    spec corner_weight = last_start(weights, weight)
    spec corner_color = last_start(colors, color)
    prove is_graded(grades, corner_weight, corner_color)

    // The grade that takes the corner reaches as far as this stone.
    prove every grade in grades {
      if belongs(grade, corner_weight, corner_color) { belongs(grade, weight, color) }
    }
  }
}

// Returns the values at which a gap could begin.
fn starts(bands: [Band], range: Int) -> List<Int> {
  require range > 0
  claim result.has(0) and every start in result { 0 <= start < range }
  claim every band in bands {
    if 0 <= band.to < range { result.has(band.to) }
  }

  var found: List<Int> = [0]
  for band in bands {
    if 0 <= band.to < range { found.push_unique(band.to) }
  }

  found
}

// The greatest of the starts that isn't above `value`. No grade ends between the two.
spec fn last_start(all_starts: [Int], value: Int) -> Int {
  claim result == 0 or (result <= value and all_starts.has(result))
  claim every start in all_starts {
    if start <= value { start <= result }
  }

  last = all_starts.last() else return 0
  earlier = last_start(all_starts[..all_starts.size - 1], value)
  if earlier < last <= value { last } else { earlier }
}
