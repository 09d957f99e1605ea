// The stored data, and the rules that every change to it has to follow. The tables only ever grow,
// so they're kept on disk.
import server/saved_state
import server/store
import ./grading { Boundaries }
import ./hopper { Hopper }
import ./machine { Machine }
import ./rejection { Rejection }
import ./units { Name, Tally }

pub type State {
  pub readonly machine: Machine = Machine(),
  boundaries: store.Table<Name, Boundaries, store.OnDisk> = store.Table(),
}

pub State is store.Tables

pub const database = saved_state.Database<State>.new()

pub State is saved_state.Stored {
  // This runs after every change, and nothing is saved if a rule is broken.
  fn rules(before: State, after: State, edit tx: saved_state.Tx) {
    boundaries_are_fixed = after.boundaries.all_old_rows(before.boundaries, _ => false)
    tx.guard_rule("loaded boundaries never change", boundaries_are_fixed)
  }
}

// ## Boundaries

// A name is never reused, so nobody can change the boundaries that another caller is about to use.
pub fn State.load(edit self, take boundaries: Boundaries) {
  name = boundaries.name
  if @boundaries.has(name) { fail Rejection.exists(name) }
  @boundaries.insert(name, boundaries)
}

pub fn State.boundaries_named(self, name: Name) -> Boundaries {
  @boundaries.get(name) else fail Rejection.missing(name)
}

// ## Parcels

pub fn State.open(edit self, id: Name, label: Tally, boundaries: Name, take poured: Hopper) {
  @machine.open(id, label, @boundaries_named(boundaries), poured)
}

// A feed is one change, so a crash can't leave a stone between the hopper and its tray.
pub fn State.feed(edit self) {
  if @machine.is_sorting() { _ = @machine.feed() }
}
