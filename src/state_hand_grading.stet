// How hand grades, their totals and the closings of accounts are stored. src/hand_grading.stet says
// which decisions a stone may get.
part of state

// ## Terms for claims

pub spec fn State.decided(self, id: Name, number: Int) -> HandGrade? {
  @hand_grades.row((id, number))
}

pub spec fn State.closing(self, id: Name) -> Closing? { @closings.row(id) }

// Whether that's a possible grade for a review stone of a parcel that's released and not closed.
pub spec fn State.may_grade(self, id: Name, number: Int, grade: Name) -> Bool {
  @released.row(id) is some(parcel)
    and @closing(id) is none
    and @stones.row((id, number)) is some(stone)
    and stone.tray == "review"
    and parcel.boundaries.is_possible(grade, stone.inspected.measured)
}

// Whether the parcel is released and not closed, and has as many hand grades as review stones.
pub spec fn State.may_close(self, id: Name) -> Bool {
  @released.row(id) is some(parcel)
    and @closing(id) is none
    and parcel.trays.last() is some(review_tray)
    and review_tray.stones == @hand_grades.count_in(:under(id))
}

// ## Reading

pub fn State.review_stones_after(self, id: Name, number: Int, limit: Int) -> List<StoneRecord> {
  @stones.all_with_key(it => it.in_review, id).after((id, number)).limit(limit).values()
}

fn State.review_stone(self, id: Name, number: Int) -> StoneRecord {
  if @stones.get((id, number)) is some(stone) and stone.tray == grading.review { return stone }
  fail Rejection.not_in_review(number)
}

pub fn State.hand_grade(self, id: Name, number: Int) -> HandGrade? {
  @hand_grades.get((id, number))
}

pub fn State.pending_count(self, id: Name) -> Int {
  @parcel(id).review_tray().stones - @hand_grades.count_under(id)
}

fn State.hand_total(self, id: Name, grade: Name) -> Tally {
  @hand_totals.get((id, grade)) else Tally {}
}

pub fn State.account(self, parcel: Parcel) -> Account {
  by_hand = parcel.boundaries.grades.map(grade => @hand_total(parcel.id, grade.name))
  Account(parcel, by_hand, @closings.get(parcel.id))
}

// The released parcels whose accounts aren't closed, in byte order.
pub fn State.unclosed_after(self, name: Name?, limit: Int) -> List<Name> {
  // Closed parcels pile up, so this compares pages of keys, and reads no rows.
  var found = List<Name>(), passed = name
  while found.size < limit {
    page = @released.all().after(passed).limit(limit).keys()
    last = page.last() else break
    closed = Set.of(@closings.all().after(passed).through(last).keys())
    found.append(page.filter(id => not closed.has(id)))
    passed = last
  }

  found.truncate(limit)
  found
}

// ## Deciding and closing

pub fn State.assign(edit self, id: Name, by: Supervisor, grade: Name, numbers: [Int], now: Moment) {
  boundaries = @boundaries_to_grade_by(id, grade)
  assigned = Decision { grade, supervisor: by.name, at: now }
  for done, number in numbers {
    invariant every other: Name, n: Int {
      if other == id and numbers[..done].has(n) {
        (old self).may_grade(id, n, grade)
          and (old self).decided(id, n) is none
          and @stones.row((id, n))?.inspected.measured.weight.value is some(weight)
          and @decided(id, n) == HandGrade { parcel: id, weight, assigned }
      } else {
        @decided(other, n) == (old self).decided(other, n)
      }
    }

    invariant every key: (Name, Name) {
      key.0 == id or @hand_totals.row(key) == (old @hand_totals).row(key)
    }

    stone = @review_stone(id, number)
    earlier = @hand_grade(id, number)
    graded = hand_grading.assign(id, boundaries, stone, earlier, assigned)
    @save_hand_grade(number, earlier, graded)
  }
}

pub fn State.regrade(
  edit self,
  id: Name,
  by: Supervisor,
  grade: Name,
  number: Int,
  reason: NewReason,
  now: Moment,
) {
  boundaries = @boundaries_to_grade_by(id, grade)
  stone = @review_stone(id, number)
  earlier = @hand_grade(id, number)
  regrading = Regrading { decision: Decision { grade, supervisor: by.name, at: now }, reason }
  graded = hand_grading.regrade(boundaries, stone, earlier, regrading)
  if graded.parcel != id { panic("a hand grade is saved under its own parcel") }
  @save_hand_grade(number, earlier, graded)
}

pub fn State.close(edit self, id: Name, by: Supervisor, now: Moment) {
  @check_gradable(id)
  pending = @pending_count(id)
  if pending != 0 { fail Rejection.pending(pending) }
  @closings.insert(id, Closing { supervisor: by.name, at: now })
}

// A parcel can be graded by hand from its release until its account is closed.
fn State.check_gradable(self, id: Name) {
  if not @released.has(id) {
    fail if @machine.parcel?.id == id { Rejection.inside } else { Rejection.missing(id) }
  }

  if @closings.has(id) { fail Rejection.closed }
}

// Returns the parcel's boundaries. Fails unless it can be graded now, and they have this grade.
fn State.boundaries_to_grade_by(self, id: Name, grade: Name) -> Boundaries {
  @check_gradable(id)
  boundaries = @parcel(id).boundaries
  if not boundaries.has_grade(grade) { fail Rejection.missing(grade) }
  boundaries
}

// Saves a stone's hand grade in place of any earlier one, and moves the stone between their totals.
fn State.save_hand_grade(edit self, number: Int, earlier: HandGrade?, graded: HandGrade) {
  (id, stone) = (graded.parcel, graded.tally())
  @hand_grades.put((id, number), graded)
  if earlier?.latest().grade is some(was) {
    @hand_totals.put((id, was), @hand_total(id, was).minus(stone))
  }

  grade = graded.latest().grade
  @hand_totals.put((id, grade), @hand_total(id, grade).plus(stone))
}
