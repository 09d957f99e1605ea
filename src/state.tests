// These tests break each rule in `State.rules` on purpose, which the commands never do.
import ./inspection { Inspected }
import ./parcel
import ./reasons { Reason }
import ./samples { measured, standard }
import ./units { carat }

const two: Tally = Tally { stones: 2, weight: 2 * carat }
const one: Tally = Tally { stones: 1, weight: carat }

// P1 has been released, and P2 has just been opened. Both are labeled as two stones.
fn opened(contents: Tally = two) -> State {
  var state = State {}
  state.load(standard())
  state.open("P1", two, "standard", Hopper(two, 1))
  while state.machine.is_sorting() { state.feed() }
  state.release("P1", Moment.epoch())
  state.open("P2", two, "standard", Hopper(contents, 1))
  state
}

fn sorted(contents: Tally = two) -> State {
  var state = opened(contents)
  while state.machine.is_sorting() { state.feed() }
  state
}

fn emptied() -> State {
  var state = sorted()
  state.release("P2", Moment.epoch())
  state
}

fn State.sign_as(edit self, supervisor: Name, reason: Reason = "why") {
  difference = @parcel("P2").difference()
  @machine.sign("P2", SignOff { supervisor, difference, reason, at: Moment.epoch() })
}

fn signed_by(supervisor: Name, contents: Tally = one) -> State {
  var state = sorted(contents)
  state.sign_as(supervisor)
  state
}

// Returns the name of the rule that refuses this edit, or else "allowed".
fn verdict(before: State, make_edit: fn(edit State)) -> Text {
  var after = copy before, tx = saved_state.fake_tx("", Moment.epoch())
  make_edit(edit after)
  saved_state.run_rules(before, after, edit tx)
  tx.broken_rule?.text() else "allowed"
}

test "the rules allow each step of a parcel's way through the machine" {
  expect verdict(emptied(), state => state.open("P3", two, "standard", Hopper(two, 1))) == "allowed"
  expect verdict(opened(), state => state.feed()) == "allowed"
  expect verdict(sorted(), state => state.release("P2", Moment.epoch())) == "allowed"
  expect verdict(sorted(one), state => state.sign_as("neo")) == "allowed"
  expect verdict(signed_by("neo"), state => state.release("P2", Moment.epoch())) == "allowed"
}

const tray_rule = "each tray gains just the stones that are recorded for it"

test "a stone can't reach a tray without a record" {
  expect verdict(opened(), state => { _ = state.machine.feed() }) == tray_rule
}

// Feeds P2's first stone, and saves its record under this key once it has been altered.
fn verdict_on_record(key: (Name, Int), alter: fn(edit StoneRecord)) -> Text {
  verdict(opened(), state => {
    var stone = state.machine.feed() else panic("this seed's first feed is a good one")
    alter(edit stone)
    state.stones.insert(key, stone)
  })
}

test "a record has to give its stone's tray, weight, number and parcel" {
  expect verdict_on_record(("P2", 1), _ => {}) == "allowed"
  expect verdict_on_record(("P2", 1), stone => { stone.tray = "review" }) == tray_rule
  expect verdict_on_record(("P2", 1), stone => { stone.tray = "nowhere" }) == tray_rule
  expect verdict_on_record(("P2", 1), stone => { stone.inspected.measured.weight.value += 1 })
    == tray_rule
  expect verdict_on_record(("P2", 1), stone => { stone.number = 2 }) == tray_rule
  expect verdict_on_record(("P2", 2), _ => {}) == tray_rule
  expect verdict_on_record(("P3", 1), _ => {}) == tray_rule
}

test "no stone can be recorded as a parcel leaves, or while the machine is empty" {
  inspected = Inspected { measured: measured(carat, 100), was_remeasured: false }
  extra = StoneRecord { number: 3, tray: "white", inspected }
  expect verdict(emptied(), state => state.stones.insert(("P2", 3), extra)) == tray_rule
  expect tray_rule == verdict(sorted(), state => {
    state.release("P2", Moment.epoch())
    state.stones.insert(("P2", 3), extra)
  })
}

test "a stone can't vanish from the hopper" {
  expect verdict(opened(), state => { state.machine = opened(one).machine })
    == "no stone appears or disappears"
}

const stay_rule = "a parcel stays until it's released"

fn machine_with(id: Name, label: Tally = two, boundaries: Name = "standard") -> Machine {
  var machine = Machine()
  machine.open(id, label, Boundaries(boundaries, standard().grades), Hopper(two, 1))
  machine
}

test "a parcel can't be swapped for another, or given other terms" {
  heavier = Tally { ..two, weight: 3 * carat }
  for other in [machine_with("P3"), machine_with("P2", heavier), machine_with("P2", two, "other")] {
    expect verdict(opened(), state => { state.machine = other }) == stay_rule
  }
}

test "a parcel can't leave without its account, or with a different one" {
  expect verdict(sorted(), state => { state.machine = Machine() }) == stay_rule

  for other in [signed_by("mpho"), signed_by("neo", Tally {})] {
    expect stay_rule == verdict(signed_by("neo"), state => {
      state.machine = other.machine
      state.release("P2", Moment.epoch())
    })
  }
}

test "a parcel can't be listed as released unless it's the one that leaves" {
  account = emptied().parcel("P2")
  rule = "only a cleared parcel is released"
  expect verdict(sorted(), state => state.released.insert("P2", account)) == rule
  expect verdict(emptied(), state => state.released.insert("P3", account)) == rule
}

// Parcel's claims rule out an account that would get past the earlier rules, so this asks directly.
test "a parcel that's held or still being sorted isn't cleared" {
  light = Tally { ..two, weight: carat }
  fused = Tally { ..two, stones: 1 }
  for before in [opened(), sorted(light), sorted(fused)] {
    var after = copy before
    after.released.insert("P2", before.parcel("P2"))
    after.machine = Machine()
    expect not releases_only_cleared(before, after)
  }
}

test "a parcel can't enter with a used name, stones in its trays or a signature" {
  for other in [machine_with("P1"), sorted().machine, signed_by("neo", Tally {}).machine] {
    var before = opened()
    before.machine = Machine()
    expect verdict(before, state => { state.machine = other }) == "a parcel starts fresh"
  }
}

test "a signature can't be replaced or removed" {
  for other in [signed_by("mpho"), sorted(one)] {
    expect verdict(signed_by("neo"), state => { state.machine = other.machine })
      == "a signature never changes"
  }
}

test "a new signature needs a letter or a digit in its reason" {
  expect verdict(sorted(one), state => state.sign_as("neo", "\u{a0}..."))
    == "a new signature gives a reason"
  expect verdict(sorted(one), state => state.sign_as("neo", "\u{a0}7")) == "allowed"
}

test "what's on record can't be changed or removed" {
  expect "a stone's record never changes" == verdict(opened(), state => {
    _ = state.stones.update(("P1", 1), stone => { stone.tray = "small" })
  })

  expect verdict(opened(), state => state.released.remove("P1"))
    == "a released parcel's report never changes"
  expect verdict(opened(), state => state.boundaries.remove("standard"))
    == "loaded boundaries never change"
}

// ## Relabeling

fn State.relabel_as(edit self, supervisor: Name, label: Tally = one) {
  @machine.relabel("P2", label, supervisor, "why", Moment.epoch())
}

// P2 has just been opened with the first label, and then given the second.
fn relabeled(typed: Tally, label: Tally, supervisor: Name = "neo") -> State {
  var state = opened()
  state.machine = machine_with("P2", typed)
  state.relabel_as(supervisor, label)
  state
}

const three: Tally = Tally { stones: 3, weight: 3 * carat }

test "a relabeling has to keep the figures as first typed" {
  expect verdict(opened(), state => state.relabel_as("neo")) == "allowed"
  expect verdict(opened(), state => { state.machine = relabeled(three, one).machine }) == stay_rule
}

test "a relabeling can't be removed, replaced or followed by another" {
  for other in [
    machine_with("P2", one),
    relabeled(two, one, "mpho").machine,
    relabeled(two, three).machine,
    relabeled(one, three).machine,
  ] {
    expect verdict(relabeled(two, one), state => { state.machine = other }) == stay_rule
  }
}

test "a parcel can't be relabeled as it enters or leaves" {
  var empty = opened()
  empty.machine = Machine()
  expect verdict(empty, state => { state.machine = relabeled(one, two).machine })
    == "a parcel starts fresh"

  var other = relabeled(one, two)
  while other.machine.is_sorting() { other.feed() }
  expect stay_rule == verdict(sorted(), state => {
    state.machine = other.machine
    state.release("P2", Moment.epoch())
  })
}

test "no stone can move along with a relabeling" {
  expect "relabeling moves no stone" == verdict(opened(), state => {
    state.relabel_as("neo")
    state.feed()
  })
}

test "a relabeling can't lose, replace or add a signature" {
  rule = "a signature never changes"
  expect verdict(signed_by("neo"), state => state.relabel_as("neo")) == "allowed"
  for (before, other) in [
    (signed_by("neo"), sorted(one)),
    (signed_by("neo"), signed_by("mpho")),
    (sorted(one), signed_by("neo")),
  ] {
    expect rule == verdict(before, state => {
      state.machine = other.machine
      state.relabel_as("neo")
    })
  }

  expect rule == verdict(signed_by("neo"), state => {
    state.relabel_as("neo", three)
    state.sign_as("neo")
  })
}

// ## Hand grading

// P3 is sorted and still inside. Its stone 3 is in review, and could be white or tinted.
fn with_review_stone() -> State {
  four = Tally { stones: 4, weight: 24_000 }
  var state = emptied()
  state.open("P3", four, "standard", Hopper(four, 228))
  while state.machine.is_sorting() { state.feed() }
  state
}

fn pending() -> State {
  var state = with_review_stone()
  state.release("P3", Moment.epoch())
  state
}

fn decision(grade: Name, supervisor: Name = "neo") -> Decision {
  Decision { grade, supervisor, at: Moment.epoch() }
}

const white_stone: HandGrade = HandGrade {
  parcel: "P3",
  weight: 6_014,
  assigned: decision("white"),
}

// Saves P3's only hand grade, with totals to match.
fn State.put_hand_grade(edit self, number: Int, graded: HandGrade) {
  @hand_grades.put(("P3", number), graded)
  for key in @hand_totals.all().keys() { @hand_totals.remove(key) }
  @hand_totals.put((graded.parcel, graded.latest().grade), graded.tally())
}

fn State.grade_as(edit self, grade: Name, number: Int = 3, supervisor: Name = "neo") {
  @put_hand_grade(number, HandGrade { ..white_stone, assigned: decision(grade, supervisor) })
}

fn assigned() -> State {
  var state = pending()
  state.grade_as("white")
  state
}

const possible_rule =
  "only a released parcel's review stone gets a hand grade, and only a possible one"

test "a hand grade has to be a possible one, for a review stone that has left the machine" {
  expect verdict(pending(), state => state.grade_as("white")) == "allowed"
  expect verdict(with_review_stone(), state => state.grade_as("white")) == possible_rule
  expect verdict(pending(), state => state.grade_as("small")) == possible_rule
  expect verdict(pending(), state => state.grade_as("review")) == possible_rule
  expect verdict(pending(), state => state.grade_as("tinted", 1)) == possible_rule
  expect verdict(pending(), state => state.grade_as("tinted", 5)) == possible_rule
}

const decision_rule = "no decision is erased"

test "an assignment can't be replaced or removed" {
  expect verdict(assigned(), state => state.grade_as("tinted")) == decision_rule
  expect verdict(assigned(), state => state.grade_as("white", supervisor: "mpho")) == decision_rule
  expect verdict(assigned(), state => state.hand_grades.remove(("P3", 3))) == decision_rule
}

fn State.regrade_to(edit self, grade: Name) {
  graded = @hand_grade("P3", 3) else panic("it has been assigned")
  regrading = Regrading { decision: decision(grade), reason: "why" }
  @put_hand_grade(3, HandGrade { ..graded, regrading })
}

fn regraded() -> State {
  var state = assigned()
  state.regrade_to("tinted")
  state
}

test "a regrading has to be to a possible grade, and can't hide an impossible assignment" {
  expect verdict(assigned(), state => state.regrade_to("tinted")) == "allowed"
  expect verdict(assigned(), state => state.regrade_to("small")) == possible_rule
  expect decision_rule == verdict(pending(), state => {
    state.grade_as("small")
    state.regrade_to("white")
  })
}

test "a regrading can't be replaced or removed" {
  expect verdict(regraded(), state => state.regrade_to("white")) == decision_rule
  expect verdict(regraded(), state => state.grade_as("white")) == decision_rule
}

test "a stone can't be counted for another parcel, or at another weight" {
  for graded in [
    HandGrade { ..white_stone, parcel: "P1" },
    HandGrade { ..white_stone, weight: 6_015 },
  ] {
    expect verdict(pending(), state => state.put_hand_grade(3, graded))
      == "a hand grade has its stone's parcel and weight"
  }
}

const totals_rule = "each hand grade counts once, toward its latest grade"

test "a total moves with its stones, and not otherwise" {
  expect verdict(pending(), state => state.hand_grades.put(("P3", 3), white_stone)) == totals_rule
  for total in [Tally { stones: 2, weight: 6_014 }, Tally { stones: 1, weight: 6_015 }] {
    expect verdict(assigned(), state => state.hand_totals.put(("P3", "white"), total))
      == totals_rule
  }

  expect totals_rule == verdict(assigned(), state => {
    state.regrade_to("tinted")
    state.hand_totals.put(("P3", "white"), white_stone.tally())
  })
}

fn State.close_as(edit self, supervisor: Name, id: Name = "P3") {
  @closings.put(id, Closing { supervisor, at: Moment.epoch() })
}

test "an account can't be closed with a stone pending, or before the release" {
  rule = "only a released parcel with nothing pending is closed"
  expect verdict(assigned(), state => state.close_as("neo")) == "allowed"
  expect verdict(pending(), state => state.close_as("neo")) == rule
  expect verdict(emptied(), state => state.close_as("neo", "P2")) == "allowed"
  expect verdict(sorted(), state => state.close_as("neo", "P2")) == rule
}

test "a closed account can't be regraded, reopened or closed by someone else" {
  var closed = assigned()
  closed.close_as("neo")
  rule = "a closed account never changes"
  expect verdict(closed, state => state.regrade_to("tinted")) == rule
  expect verdict(closed, state => state.closings.remove("P3")) == rule
  expect verdict(closed, state => state.close_as("mpho")) == rule
}
