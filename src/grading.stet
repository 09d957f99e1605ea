// Grading boundaries. Each grade is a rectangle, with weight on one side and color on the other.
import server/store
import ./rejection { Rejection }
import ./units { Name }

const max_grades = 64

// The values from `from` up to `to`, which isn't included.
pub data Band { from: Int, to: Int } where from < to

pub data Grade { name: Name, weight: Band, color: Band }

pub type Boundaries { pub readonly name: Name, pub readonly grades: List<Grade> }

pub Boundaries is store.Row

pub fn Boundaries.new(name: Name, take grades: List<Grade>) -> Boundaries fails Rejection {
  if grades.size > max_grades {
    fail Rejection.invalid("there can be {max_grades} grades at most")
  }

  for at, grade in grades {
    if grades[..at].any(earlier => earlier.name == grade.name) {
      fail Rejection.invalid("two grades are named {grade.name}")
    }
  }

  Boundaries { name, grades }
}
