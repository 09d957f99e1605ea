// What supervisors decide about the stones in a review tray.
import server/store
import ./grading { Boundaries }
import ./machine { StoneRecord }
import ./parcel
import ./rejection { Rejection }
import ./units { Name, Tally, Weight }
import ./reasons

pub data Decision { grade: Name, supervisor: Name, at: Moment }

// A second decision about a stone, which REGRADE makes.
pub data Regrading { decision: Decision, reason: reasons.NewReason }

// A review stone that has been given a grade. It repeats the stone's parcel and recorded weight,
// because the rule on totals can only read this row.
pub data HandGrade {
  parcel: Name,
  weight: Weight,
  assigned: Decision,
  regrading: Regrading? = none,
}

pub HandGrade is store.Row { regrading as "correction" }  // Saved data has the field's old name.

pub fn HandGrade.latest(self) -> Decision { @regrading?.decision else @assigned }

pub fn HandGrade.tally(self) -> Tally { Tally { stones: 1, weight: @weight } }

pub fn check_possible(boundaries: Boundaries, grade: Name, stone: StoneRecord) {
  possible = boundaries.possible_grades(stone.inspected.measured)
  if not possible.has(grade) { fail Rejection.outside(stone.number, possible) }
}
