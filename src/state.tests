// These tests break each rule in `State.rules` on purpose, which the commands never do.
import ./samples { standard }
import ./units { carat }

fn open_parcel(edit state: State, id: Name) {
  two = Tally { stones: 2, weight: 2 * carat }
  state.open(id, two, "standard", Hopper(two, 1))
}

// Returns whether the rules allow this edit, once P1 has been released and P2 has been opened.
fn is_allowed(make_edit: fn(edit State)) -> Bool {
  var before = State {}
  before.load(standard())
  open_parcel(edit before, "P1")
  while before.machine.is_sorting() { before.feed() }
  before.release("P1", Moment.epoch())
  open_parcel(edit before, "P2")

  var after = copy before, tx = saved_state.fake_tx("", Moment.epoch())
  make_edit(edit after)
  saved_state.run_rules(before, after, edit tx)
  tx.broken_rule is none
}

test "a stone can't reach a tray without a record" {
  expect is_allowed(state => state.feed())
  expect not is_allowed(state => { _ = state.machine.feed() })
}

test "what's on record can't be changed or removed" {
  expect not is_allowed(state => {
    _ = state.stones.update(("P1", 1), stone => { stone.tray = "small" })
  })

  expect not is_allowed(state => state.released.remove("P1"))
  expect not is_allowed(state => state.boundaries.remove("standard"))
}
