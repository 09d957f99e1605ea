// The rules that every change to the stored data has to follow. Each is proved of every change that
// the program makes, and is checked on every write too. They don't call a parcel's methods, so that
// a slip in one of those isn't repeated here.
part of state

pub State is saved_state.Stored {
  // This runs after every change, and nothing is saved if a rule is broken.
  fn rules(before: State, after: State, edit tx: saved_state.Tx) {
    // What's on record. These rules stay here, since a function needs a `proved require` of its own
    // to pass its helpers' on to each change.
    boundaries_are_fixed = tx.keeps_rule(
      "loaded boundaries never change",
      after.boundaries.all_old_rows(before.boundaries, _ => false),
    )
    proved require boundaries_are_fixed

    stones_are_fixed = tx.keeps_rule(
      "a stone's record never changes",
      after.stones.all_old_rows(before.stones, _ => false),
    )
    proved require stones_are_fixed

    reports_are_fixed = tx.keeps_rule(
      "a released parcel's report never changes",
      after.released.all_old_rows(before.released, _ => false),
    )
    proved require reports_are_fixed

    check_parcel_rules(before, after, edit tx)
    check_signature_rules(before, after, edit tx)
    check_stone_rules(before, after, edit tx)
    check_hand_grade_rules(before, after, edit tx)
    check_closing_rules(before, after, edit tx)
  }
}

// ## A parcel's way through the machine

fn check_parcel_rules(before: State, after: State, edit tx: saved_state.Tx) {
  parcel_starts_fresh = tx.keeps_rule("a parcel starts fresh", starts_fresh(before, after))
  proved require parcel_starts_fresh

  parcel_stays_inside =
    tx.keeps_rule("a parcel stays until it's released", stays_until_released(before, after))
  proved require parcel_stays_inside

  parcel_leaves_cleared =
    tx.keeps_rule("only a cleared parcel is released", releases_only_cleared(before, after))
  proved require parcel_leaves_cleared
}

// A parcel that enters has a name of its own, no signature, no relabeling and empty trays.
fn starts_fresh(before: State, after: State) -> Bool {
  if before.machine.parcel is not none { return true }
  opened = after.machine.parcel else return true
  not before.released.has(opened.id)
    and opened.sign_off is none
    and opened.relabeling is none
    and opened.trays.all(tray => tray == Tally {})
}

// The parcel that was inside is still there, or else is among the released ones just as it was.
fn stays_until_released(before: State, after: State) -> Bool {
  was = before.machine.parcel else return true
  if after.machine.parcel is some(now) {
    return is_same_parcel(was, now) and (has_same_label(was, now) or relabels_once(was, now))
  }

  left = after.released.get(was.id) else return false
  is_same_parcel(was, left)
    and has_same_label(was, left)
    and left.trays == was.trays
    and left.sign_off == was.sign_off
    and left.released_at is not none
}

fn is_same_parcel(was: Parcel, now: Parcel) -> Bool {
  now.id == was.id and now.boundaries == was.boundaries
}

fn has_same_label(was: Parcel, now: Parcel) -> Bool {
  now.label == was.label and now.tolerance == was.tolerance and now.relabeling == was.relabeling
}

// It's the parcel's only relabeling, it keeps the first figures, and the tolerance follows the
// count.
fn relabels_once(was: Parcel, now: Parcel) -> Bool {
  was.relabeling is none
    and now.relabeling?.was == was.label
    and now.label.stones >= 1
    and now.tolerance == 100 + 20 * now.label.stones.isqrt()
}

fn releases_only_cleared(before: State, after: State) -> Bool {
  after.released.all_changes(before.released, (id, _, _) => {
    before.machine.parcel is some(was)
      and was.id == id
      and before.machine.hopper.left.stones == 0
      and is_accounted_for(was)
      and after.machine.parcel is none
  })
}

fn is_accounted_for(parcel: Parcel) -> Bool {
  stones = parcel.trays.sum(tray => tray.stones) - parcel.label.stones
  weight = parcel.trays.sum(tray => tray.weight) - parcel.label.weight
  (stones == 0 and weight.abs() <= parcel.tolerance)
    or parcel.sign_off?.difference == Tally { stones, weight }
}

// ## Signatures

fn check_signature_rules(before: State, after: State, edit tx: saved_state.Tx) {
  signature_is_fixed =
    tx.keeps_rule("a signature never changes", keeps_signature(before.machine, after.machine))
  proved require signature_is_fixed

  signature_has_reason =
    tx.keeps_rule("a new signature gives a reason", gives_reason(before.machine, after.machine))
  proved require signature_has_reason
}

// When a parcel is relabeled, any signature is kept with the first figures.
fn keeps_signature(before: Machine, after: Machine) -> Bool {
  was = before.parcel else return true
  now = after.parcel else return true
  if now.relabeling == was.relabeling {
    was.sign_off is none or now.sign_off == was.sign_off
  } else {
    now.relabeling?.earlier_sign_off == was.sign_off and now.sign_off is none
  }
}

// A signature that was saved before this rule may have any reason.
fn gives_reason(before: Machine, after: Machine) -> Bool {
  if before.parcel?.sign_off is not none { return true }
  signed = after.parcel?.sign_off else return true
  signed.reason.bytes.any(c => c is 'A'..='Z' | 'a'..='z' | '0'..='9')
}

// ## Where the stones are

fn check_stone_rules(before: State, after: State, edit tx: saved_state.Tx) {
  relabeling_moves_no_stone =
    tx.keeps_rule("relabeling moves no stone", relabels_in_place(before.machine, after.machine))
  proved require relabeling_moves_no_stone

  stone_count_is_fixed =
    tx.keeps_rule("no stone appears or disappears", keeps_count(before.machine, after.machine))
  proved require stone_count_is_fixed

  trays_gain_recorded_stones = tx.keeps_rule(
    "each tray gains just the stones that are recorded for it",
    trays_match_records(before, after),
  )
  proved require trays_gain_recorded_stones
}

fn relabels_in_place(before: Machine, after: Machine) -> Bool {
  was = before.parcel else return true
  now = after.parcel else return true
  now.relabeling == was.relabeling or (now.trays == was.trays and after.hopper == before.hopper)
}

fn keeps_count(before: Machine, after: Machine) -> Bool {
  was = before.parcel else return true
  now = after.parcel else return true
  before.hopper.left.stones + was.trays.sum(tray => tray.stones)
    == after.hopper.left.stones + now.trays.sum(tray => tray.stones)
}

// A change records one stone at most, as the next one of the parcel that's inside.
fn trays_match_records(before: State, after: State) -> Bool {
  recorded = after.stones.total_change(before.stones, _ => 1)
  was = before.machine.parcel else return recorded == 0
  now = after.machine.parcel else return recorded == 0
  if recorded == 0 { return now.trays == was.trays }

  number = was.trays.sum(tray => tray.stones) + 1
  now.trays.sum(tray => tray.stones) == number
    and after.stones.all_changes(before.stones, (key, _, row) => {
      row is some(stone)
        and key == (now.id, number)
        and stone.number == number
        and gains_only(was, now, stone)
    })
}

// Whether the tray that the record names has gained the stone, and the others are as they were.
fn gains_only(was: Parcel, now: Parcel, stone: StoneRecord) -> Bool {
  weight = stone.inspected.measured.weight.value
  every at, tray in now.trays {
    was.trays.get(at) is some(earlier)
      and if is_named(now.boundaries, at, stone.tray) {
        tray.stones == earlier.stones + 1 and tray.weight == earlier.weight + weight
      } else {
        tray == earlier
      }
  }
}

fn is_named(boundaries: Boundaries, tray: Int, name: Str) -> Bool {
  if boundaries.grades.get(tray) is some(grade) { name == grade.name } else { name == "review" }
}

// ## Hand grades

fn check_hand_grade_rules(before: State, after: State, edit tx: saved_state.Tx) {
  hand_grades_are_possible = tx.keeps_rule(
    "only a released parcel's review stone gets a hand grade, and only a possible one",
    grades_only_as_possible(before, after),
  )
  proved require hand_grades_are_possible

  no_decision_is_erased = tx.keeps_rule("no decision is erased", keeps_decisions(before, after))
  proved require no_decision_is_erased

  hand_grades_match_stones = tx.keeps_rule(
    "a hand grade has its stone's parcel and weight",
    copies_stone_record(before, after),
  )
  proved require hand_grades_match_stones

  hand_grades_count_once = tx.keeps_rule(
    "each hand grade counts once, toward its latest grade",
    totals_follow(before, after, tally => tally.stones)
      and totals_follow(before, after, tally => tally.weight),
  )
  proved require hand_grades_count_once
}

fn grades_only_as_possible(before: State, after: State) -> Bool {
  after.hand_grades.all_changes(before.hand_grades, (key, _, row) => {
    graded = row else return true
    before.released.get(key.0) is some(parcel)
      and before.stones.get(key) is some(stone)
      and stone.tray == "review"
      and parcel.boundaries.possible_grades(stone.inspected.measured).has(graded.latest().grade)
  })
}

// A change adds one decision about a stone: its assignment, or else its only regrading.
fn keeps_decisions(before: State, after: State) -> Bool {
  after.hand_grades.all_changes(before.hand_grades, (_, old_row, new_row) => {
    now = new_row else return false
    was = old_row else return now.regrading is none
    was == HandGrade { ..now, regrading: none }
  })
}

fn copies_stone_record(before: State, after: State) -> Bool {
  after.hand_grades.all_changes(before.hand_grades, (key, old_row, new_row) => {
    // `keeps_decisions` lets no later change alter these.
    (none, some(graded)) = (old_row, new_row) else return true
    graded.parcel == key.0
      and before.stones.get(key)?.inspected.measured.weight.value == graded.weight
  })
}

fn totals_follow(before: State, after: State, amount: readonly fn(Tally) -> Int) -> Bool {
  after.hand_grades.totals_match(
    before.hand_grades,
    key: graded => (graded.parcel, graded.latest().grade),
    amount: graded => amount(Tally { stones: 1, weight: graded.weight }),
    totals: after.hand_totals,
    totals_before: before.hand_totals,
    total: tally => amount(tally),
  )
}

// ## Closing an account

fn check_closing_rules(before: State, after: State, edit tx: saved_state.Tx) {
  only_finished_accounts_close = tx.keeps_rule(
    "only a released parcel with nothing pending is closed",
    closes_only_finished(before, after),
  )
  proved require only_finished_accounts_close

  closed_accounts_are_fixed =
    tx.keeps_rule("a closed account never changes", keeps_closed(before, after))
  proved require closed_accounts_are_fixed
}

fn closes_only_finished(before: State, after: State) -> Bool {
  after.closings.all_changes(before.closings, (id, _, _) => {
    before.released.get(id) is some(parcel)
      and parcel.trays.last()?.stones == after.hand_grades.count_under(id)
  })
}

fn keeps_closed(before: State, after: State) -> Bool {
  after.closings.all_old_rows(before.closings, _ => false)
    and after.hand_grades.all_changes(
      before.hand_grades,
      (key, _, _) => not before.closings.has(key.0),
    )
    and after.hand_totals.all_changes(
      before.hand_totals,
      (key, _, _) => not before.closings.has(key.0),
    )
}
