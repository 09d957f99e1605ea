// The stored data, and the changes that are made to it. The tables only ever grow, so they're kept
// on disk.
part state_rules

import server/saved_state
import server/store
import ./account { Account, Closing }
import ./grading { Boundaries }
import ./hand_grading { Regrading, Decision, HandGrade }
import ./hopper { Hopper }
import ./machine { Machine, StoneRecord }
import ./parcel { Parcel, SignOff }
import ./rejection { Rejection }
import ./supervisors { Supervisor }
import ./units { Name, Tally }
import ./reasons

// `in_review` finds a parcel's review stones without reading its others.
data StoneIndexes { in_review: store.Index<Name> }

StoneIndexes is store.Indexes<(Name, Int), StoneRecord> {
  fn add_keys(edit self, key: (Name, Int), stone: StoneRecord) {
    if stone.tray == grading.review { @in_review.add(key.0) }
  }
}

pub type State {
  pub readonly machine: Machine = Machine(),
  boundaries: store.Table<Name, Boundaries, store.OnDisk> = store.Table(),
  released: store.Table<Name, Parcel, store.OnDisk> = store.Table(),
  // A stone is found by its parcel and its number.
  stones: store.Table<(Name, Int), StoneRecord, store.OnDisk, StoneIndexes> = store.Table(),
  // These have their stones' keys. A review stone that isn't here is pending.
  hand_grades: store.Table<(Name, Int), HandGrade, store.OnDisk> = store.Table(),
  // The hand grades added up by parcel and latest grade, so that an account needn't read them all.
  hand_totals: store.Table<(Name, Name), Tally, store.OnDisk> = store.Table(),
  closings: store.Table<Name, Closing, store.OnDisk> = store.Table(),
}

pub State is store.Tables

pub const database = saved_state.Database<State>.new()

// ## Boundaries

pub spec fn State.loaded(self, name: Name) -> Boundaries? { @boundaries.row(name) }

// A name is never reused, so nobody can change the boundaries that another caller is about to use.
pub fn State.load(edit self, take boundaries: Boundaries) {
  name = boundaries.name
  if @boundaries.has(name) { fail Rejection.exists(name) }
  @boundaries.insert(name, boundaries)
}

pub fn State.boundaries_named(self, name: Name) -> Boundaries {
  @boundaries.get(name) else fail Rejection.missing(name)
}

// ## Parcels

pub spec fn State.has_released(self, id: Name) -> Bool { @released.row(id) is not none }

pub fn State.open(edit self, id: Name, label: Tally, boundaries: Name, take poured: Hopper) {
  if @released.has(id) { fail Rejection.exists(id) }
  @machine.open(id, label, @boundaries_named(boundaries), poured)
}

// A feed is one change, so a crash can't leave a stone between the hopper and its tray.
pub fn State.feed(edit self) {
  claim @machine.parcel?.sign_off == old @machine.parcel?.sign_off
  claim @machine.parcel?.relabeling == old @machine.parcel?.relabeling
  claim identical(@hand_grades, old @hand_grades) and identical(@closings, old @closings)

  if @machine.is_sorting() and @machine.feed() is some(stone) {
    id = @machine.parcel?.id else panic("the stone came from a parcel")
    @stones.insert((id, stone.number), stone)
  }
}

pub fn State.relabel(
  edit self,
  id: Name,
  by: Supervisor,
  label: Tally,
  reason: reasons.NewReason,
  now: Moment,
) {
  // A released parcel's record never changes, but any other refusal comes first.
  if @released.get(id) is some(left) {
    left.check_new_label(label)
    fail Rejection.released
  }

  @machine.relabel(id, label, by.name, reason, now)
}

pub fn State.sign(
  edit self,
  id: Name,
  by: Supervisor,
  difference: Tally,
  reason: reasons.NewReason,
  now: Moment,
) {
  if @released.has(id) { fail Rejection.released }
  @machine.sign(id, SignOff { supervisor: by.name, difference, reason, at: now })
}

pub fn State.release(edit self, id: Name, now: Moment) {
  if @released.has(id) { fail Rejection.released }
  @released.insert(id, @machine.release(id, now))
}

pub fn State.parcel(self, id: Name) -> Parcel { @released.get(id) else @machine.parcel_named(id) }

pub fn State.stones_after(self, id: Name, number: Int, limit: Int) -> List<StoneRecord> {
  @stones.all().under(id).after((id, number)).limit(limit).values()
}

// ## Hand grading

pub spec fn State.decided(self, id: Name, number: Int) -> HandGrade? {
  @hand_grades.row((id, number))
}

pub spec fn State.closing(self, id: Name) -> Closing? { @closings.row(id) }

// Whether that's a possible grade for a review stone of a parcel that's released and not closed.
pub spec fn State.may_grade(self, id: Name, number: Int, grade: Name) -> Bool {
  @released.row(id) is some(parcel)
    and @closing(id) is none
    and @stones.row((id, number)) is some(stone)
    and stone.tray == "review"
    and parcel.boundaries.is_possible(grade, stone.inspected.measured)
}

// Whether the parcel is released and not closed, and has as many hand grades as review stones.
pub spec fn State.may_close(self, id: Name) -> Bool {
  @released.row(id) is some(parcel)
    and @closing(id) is none
    and parcel.trays.last() is some(review_tray)
    and review_tray.stones == @hand_grades.count_in(:under(id))
}

pub fn State.review_stones_after(self, id: Name, number: Int, limit: Int) -> List<StoneRecord> {
  @stones.all_with_key(it => it.in_review, id).after((id, number)).limit(limit).values()
}

pub fn State.hand_grade(self, id: Name, number: Int) -> HandGrade? {
  @hand_grades.get((id, number))
}

pub fn State.pending_count(self, id: Name) -> Int {
  @parcel(id).review_tray().stones - @hand_grades.count_under(id)
}

fn State.hand_total(self, id: Name, grade: Name) -> Tally {
  @hand_totals.get((id, grade)) else Tally {}
}

pub fn State.account(self, parcel: Parcel) -> Account {
  by_hand = parcel.boundaries.grades.map(grade => @hand_total(parcel.id, grade.name))
  Account(parcel, by_hand, @closings.get(parcel.id))
}

// The released parcels whose accounts aren't closed, in byte order.
pub fn State.unclosed_after(self, name: Name?, limit: Int) -> List<Name> {
  // Closed parcels pile up, so this compares pages of keys, and reads no rows.
  var found = List<Name>(), passed = name
  while found.size < limit {
    page = @released.all().after(passed).limit(limit).keys()
    last = page.last() else break
    closed = Set.of(@closings.all().after(passed).through(last).keys())
    found.append(page.filter(id => not closed.has(id)))
    passed = last
  }

  found.truncate(limit)
  found
}

pub fn State.assign(edit self, id: Name, by: Supervisor, grade: Name, numbers: [Int], now: Moment) {
  parcel = @parcel_to_grade(id)
  if not parcel.boundaries.has_grade(grade) { fail Rejection.missing(grade) }
  assigned = Decision { grade, supervisor: by.name, at: now }
  for done, number in numbers {
    invariant every other: Name, n: Int {
      if other == id and numbers[..done].has(n) {
        (old self).may_grade(id, n, grade)
          and (old self).decided(id, n) is none
          and @stones.row((id, n))?.inspected.measured.weight.value is some(weight)
          and @decided(id, n) == HandGrade { parcel: id, weight, assigned }
      } else {
        @decided(other, n) == (old self).decided(other, n)
      }
    }

    invariant every key: (Name, Name) {
      key.0 == id or @hand_totals.row(key) == (old @hand_totals).row(key)
    }

    stone = @review_stone(id, number)
    if @hand_grade(id, number) is some(earlier) {
      fail Rejection.graded(number, earlier.latest().grade)
    }

    hand_grading.check_possible(parcel.boundaries, grade, stone)
    graded = HandGrade { parcel: id, weight: stone.inspected.measured.weight.value, assigned }
    @hand_grades.insert((id, number), graded)
    @hand_totals.put((id, grade), @hand_total(id, grade).plus(graded.tally()))
  }
}

pub fn State.regrade(
  edit self,
  id: Name,
  by: Supervisor,
  grade: Name,
  number: Int,
  reason: reasons.NewReason,
  now: Moment,
) {
  parcel = @parcel_to_grade(id)
  if not parcel.boundaries.has_grade(grade) { fail Rejection.missing(grade) }
  stone = @review_stone(id, number)
  graded = @hand_grade(id, number) else fail Rejection.unassigned(number)
  if graded.parcel != id { panic("a hand grade is saved under its own parcel") }
  if graded.regrading is not none { fail Rejection.regraded(number) }
  was = graded.assigned.grade
  if grade == was { fail Rejection.graded(number, grade) }
  hand_grading.check_possible(parcel.boundaries, grade, stone)

  regrading = Regrading { decision: Decision { grade, supervisor: by.name, at: now }, reason }
  @hand_grades.put((id, number), HandGrade { ..graded, regrading })
  @hand_totals.put((id, was), @hand_total(id, was).minus(graded.tally()))
  @hand_totals.put((id, grade), @hand_total(id, grade).plus(graded.tally()))
}

pub fn State.close(edit self, id: Name, by: Supervisor, now: Moment) {
  _ = @parcel_to_grade(id)
  pending = @pending_count(id)
  if pending != 0 { fail Rejection.pending(pending) }
  @closings.insert(id, Closing { supervisor: by.name, at: now })
}

// A parcel can be graded by hand from its release until its account is closed.
fn State.parcel_to_grade(self, id: Name) -> Parcel {
  parcel = @parcel(id)
  if not @released.has(id) { fail Rejection.inside }
  if @closings.has(id) { fail Rejection.closed }
  parcel
}

fn State.review_stone(self, id: Name, number: Int) -> StoneRecord {
  if @stones.get((id, number)) is some(stone) and stone.tray == grading.review { return stone }
  fail Rejection.not_in_review(number)
}
