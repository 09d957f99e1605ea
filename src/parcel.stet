// A parcel's record: what its label says, and what's in each tray. Other modules can't write its
// fields.
import server/store
import ./grading { Boundaries, surely_belongs }
import ./inspection { Inspected, Misfeed }
import ./reasons { NewReason, Reason }
import ./rejection { Rejection }
import ./units { carat, Name, Tally, Weight }

pub type Status =
  | sorting     // There are stones in the hopper.
  | reconciled  // The trays agree with the label.
  | held        // They don't.
  | signed      // They don't, and a supervisor has recorded the difference.
  | released    // The trays have been unlocked, and the parcel has left the machine.

pub data SignOff { supervisor: Name, difference: Tally, reason: Reason, at: Moment }

// The replacement of a mistyped label, which RELABEL makes. `was` has the figures as first typed.
pub data Relabeling {
  supervisor: Name,
  was: Tally,
  earlier_sign_off: SignOff?,  // This was for a difference from `was`, so it clears nothing now.
  reason: NewReason,
  at: Moment,
}

pub type Parcel {
  pub readonly id: Name,
  pub readonly label: Tally,
  pub readonly tolerance: Weight,
  pub readonly boundaries: Boundaries,
  pub readonly trays: List<Tally>,  // One for each grade, and then one for hand review.
  pub readonly remeasured: Int = 0,
  pub readonly doubles: Int = 0,
  pub readonly unsettled: Int = 0,
  pub readonly is_sorted: Bool = false,
  pub readonly sign_off: SignOff? = none,
  pub readonly released_at: Moment? = none,
  pub readonly relabeling: Relabeling? = none,
} where trays.size == boundaries.grades.size + 1
  claim if @sign_off is some(signed) { @is_sorted and @differs_by(signed.difference) }
  claim if @released_at is not none { @may_unlock() }

pub Parcel is store.Row

pub fn Parcel.new(id: Name, label: Tally, boundaries: Boundaries) -> Parcel {
  require label.stones >= 1
  claim result.id == id and result.label == label and result.boundaries == boundaries
  claim every tray in result.trays { tray.stones == 0 and tray.weight == 0 }

  trays = List.filled(boundaries.grades.size + 1, Tally {})
  Parcel { id, label, tolerance: tolerance_for(label.stones), boundaries, trays }
}

// This allows for a label that's rounded to 0.01 ct, and for the balance's errors. Those mostly
// cancel out, so they grow with the square root of the count.
fn tolerance_for(stones: Int) -> Weight {
  claim is_tolerance_for(stones, result)

  carat / 100 + carat / 500 * stones.isqrt()
}

// Whether this is 0.01 ct, plus 0.002 ct times the square root of the count, rounded down.
pub spec fn is_tolerance_for(stones: Int, tolerance: Int) -> Bool {
  root = (tolerance - 100) / 20
  tolerance == 100 + 20 * root and root * root <= stones < (root + 1) * (root + 1)
}

// ## Sorting

// Drops a stone into its tray, and returns that tray's position.
pub fn Parcel.add_stone(edit self, stone: Inspected) -> Size {
  require not @is_sorted

  // One tray gains the stone and its weight, and the others stay as they were.
  claim result < @trays.size and @trays.size == old @trays.size
  claim @trays[result].stones == (old @trays)[result].stones + 1
  claim @trays[result].weight == (old @trays)[result].weight + stone.measured.weight.value
  claim every at, tray in @trays { at == result or tray == (old @trays)[at] }

  // It goes to hand review exactly when no grade is certain.
  claim if @boundaries.grades.get(result) is some(grade) {
    surely_belongs(grade, stone.measured)
  } else {
    every grade in @boundaries.grades { not surely_belongs(grade, stone.measured) }
  }

  tray = @boundaries.grade_of(stone.measured) else @boundaries.grades.size
  @trays[tray].add_stone(stone.measured.weight.value)
  if stone.was_remeasured { @remeasured += 1 }
  tray
}

pub fn Parcel.note_misfeed(edit self, misfeed: Misfeed) {
  match misfeed {
    :double => @doubles += 1
    :unsettled => @unsettled += 1
  }
}

pub fn Parcel.finish_sorting(edit self) { @is_sorted = true }

pub fn Parcel.tray_name(self, tray: Size) -> Name {
  require tray < @trays.size
  claim every at in 0..@trays.size { @is_tray_named(at, result) == (at == tray) }

  if tray == @boundaries.grades.size { grading.review } else { @boundaries.grades[tray].name }
}

pub spec fn Parcel.is_tray_named(self, tray: Int, name: Name) -> Bool {
  if @boundaries.grades.get(tray) is some(grade) { name == grade.name } else { name == "review" }
}

// ## Reconciling

pub fn Parcel.total(self) -> Tally {
  Tally { stones: @trays.sum(tray => tray.stones), weight: @trays.sum(tray => tray.weight) }
}

pub fn Parcel.review_tray(self) -> Tally { @trays[@boundaries.grades.size] }

// How much more the trays hold than the label says. A shortage is negative.
pub fn Parcel.difference(self) -> Tally { @total().minus(@label) }

pub spec fn Parcel.matches_label(self) -> Bool {
  @trays.sum(tray => tray.stones) == @label.stones
    and @label.weight - @tolerance <= @trays.sum(tray => tray.weight) <= @label.weight + @tolerance
}

pub spec fn Parcel.differs_by(self, difference: Tally) -> Bool {
  @trays.sum(tray => tray.stones) == @label.stones + difference.stones
    and @trays.sum(tray => tray.weight) == @label.weight + difference.weight
}

pub fn Parcel.status(self) -> Status {
  claim (result is :reconciled | :signed) == (@may_unlock() and @released_at is none)
  claim if result is :reconciled { @matches_label() }

  if @released_at is not none { return :released }
  if not @is_sorted { return :sorting }
  if @sign_off is not none { return :signed }
  difference = @difference()
  if difference.stones == 0 and difference.weight.abs() <= @tolerance { :reconciled } else { :held }
}

// ## Relabeling

// A parcel is relabeled once, and only with other figures.
pub fn Parcel.check_new_label(self, label: Tally) {
  if @relabeling is not none { fail Rejection.relabeled }
  if label == @label { fail Rejection.same_label }
}

pub fn Parcel.relabel(edit self, label: Tally, supervisor: Name, reason: NewReason, now: Moment) {
  require label.stones >= 1
  require @relabeling is none and label != @label and @released_at is none

  @relabeling = Relabeling { supervisor, was: @label, earlier_sign_off: @sign_off, reason, at: now }
  @sign_off = none
  @label = label
  @tolerance = tolerance_for(label.stones)
}

// ## Releasing

// Whether the parcel is held until a supervisor records this difference.
pub spec fn Parcel.awaits(self, difference: Tally) -> Bool {
  @is_sorted and not @may_unlock() and @differs_by(difference)
}

// The supervisor has to state the difference, so that nobody signs for one that they haven't seen.
pub fn Parcel.sign(edit self, sign_off: SignOff) {
  claim succeeds == old @awaits(sign_off.difference)
  claim identical(self, if succeeds { Parcel { ..old self, sign_off } } else { old self })

  match @status() {
    :sorting => fail Rejection.sorting
    :reconciled | :signed => fail Rejection.cleared
    :released => fail Rejection.released
    :held => {
      if sign_off.difference != @difference() { fail Rejection.mismatch(@difference()) }
      @sign_off = sign_off
    }
  }
}

pub spec fn Parcel.may_unlock(self) -> Bool {
  @is_sorted
    and (@matches_label() or (@sign_off is some(signed) and @differs_by(signed.difference)))
}

pub fn Parcel.release(edit self, now: Moment) {
  claim succeeds == (old @may_unlock() and old @released_at is none)
  claim identical(self, if succeeds { Parcel { ..old self, released_at: now } } else { old self })

  match @status() {
    :sorting => fail Rejection.sorting
    :held => fail Rejection.locked(@difference())
    :released => fail Rejection.released
    :reconciled | :signed => @released_at = now
  }
}
