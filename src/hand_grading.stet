// What supervisors decide about the stones in a review tray.
import server/store
import ./grading { Boundaries }
import ./machine { StoneRecord }
import ./parcel
import ./reasons { NewReason }
import ./rejection { Rejection }
import ./units { Name, Tally, Weight }

pub data Decision { grade: Name, supervisor: Name, at: Moment }

// A second decision about a stone, which REGRADE makes.
pub data Regrading { decision: Decision, reason: NewReason }

// A review stone that has been given a grade. It repeats the stone's parcel and recorded weight,
// because the rule on totals can only read this row.
pub data HandGrade {
  parcel: Name,
  weight: Weight,
  assigned: Decision,
  regrading: Regrading? = none,
}

pub HandGrade is store.Row { regrading as "correction" }  // Saved data has the field's old name.

pub fn HandGrade.latest(self) -> Decision { @regrading?.decision else @assigned }

pub fn HandGrade.tally(self) -> Tally { Tally { stones: 1, weight: @weight } }

// Returns a pending stone's first hand grade. `earlier` is what's on record for it.
pub fn assign(
  parcel: Name,
  boundaries: Boundaries,
  stone: StoneRecord,
  earlier: HandGrade?,
  assigned: Decision,
) -> HandGrade {
  if earlier is some(graded) { fail Rejection.graded(stone.number, graded.latest().grade) }
  check_possible(boundaries, assigned.grade, stone)
  HandGrade { parcel, weight: stone.inspected.measured.weight.value, assigned }
}

// Returns the hand grade that replaces `earlier`. A stone is regraded once, and only to another
// grade.
pub fn regrade(
  boundaries: Boundaries,
  stone: StoneRecord,
  earlier: HandGrade?,
  regrading: Regrading,
) -> HandGrade {
  grade = regrading.decision.grade
  graded = earlier else fail Rejection.unassigned(stone.number)
  if graded.regrading is not none { fail Rejection.regraded(stone.number) }
  if grade == graded.assigned.grade { fail Rejection.graded(stone.number, grade) }
  check_possible(boundaries, grade, stone)
  HandGrade { ..graded, regrading }
}

fn check_possible(boundaries: Boundaries, grade: Name, stone: StoneRecord) {
  possible = boundaries.possible_grades(stone.inspected.measured)
  if not possible.has(grade) { fail Rejection.outside(stone.number, possible) }
}
