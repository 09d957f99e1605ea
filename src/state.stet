// The stored data, and the changes that are made to it. The tables only ever grow, so they're kept
// on disk.
part state_hand_grading, state_rules

import server/saved_state
import server/store
import ./account { Account, Closing }
import ./grading { Boundaries }
import ./hand_grading { Decision, HandGrade, Regrading }
import ./hopper { Hopper }
import ./machine { Machine, StoneRecord }
import ./parcel { Parcel, SignOff }
import ./reasons { NewReason }
import ./rejection { Rejection }
import ./supervisors { Supervisor }
import ./units { Name, Tally }

// `in_review` finds a parcel's review stones without reading its others.
data StoneIndexes { in_review: store.Index<Name> }

StoneIndexes is store.Indexes<(Name, Int), StoneRecord> {
  fn add_keys(edit self, key: (Name, Int), stone: StoneRecord) {
    if stone.tray == grading.review { @in_review.add(key.0) }
  }
}

pub type State {
  pub readonly machine: Machine = Machine(),
  boundaries: store.Table<Name, Boundaries, store.OnDisk> = store.Table(),
  released: store.Table<Name, Parcel, store.OnDisk> = store.Table(),
  // A stone is found by its parcel and its number.
  stones: store.Table<(Name, Int), StoneRecord, store.OnDisk, StoneIndexes> = store.Table(),
  // These have their stones' keys. A review stone that isn't here is pending.
  hand_grades: store.Table<(Name, Int), HandGrade, store.OnDisk> = store.Table(),
  // The hand grades added up by parcel and latest grade, so that an account needn't read them all.
  hand_totals: store.Table<(Name, Name), Tally, store.OnDisk> = store.Table(),
  closings: store.Table<Name, Closing, store.OnDisk> = store.Table(),
}

pub State is store.Tables

pub const database = saved_state.Database<State>.new()

// ## Boundaries

pub spec fn State.loaded(self, name: Name) -> Boundaries? { @boundaries.row(name) }

// A name is never reused, so nobody can change the boundaries that another caller is about to use.
pub fn State.load(edit self, take boundaries: Boundaries) {
  name = boundaries.name
  if @boundaries.has(name) { fail Rejection.exists(name) }
  @boundaries.insert(name, boundaries)
}

pub fn State.boundaries_named(self, name: Name) -> Boundaries {
  @boundaries.get(name) else fail Rejection.missing(name)
}

// ## Parcels

pub spec fn State.has_released(self, id: Name) -> Bool { @released.row(id) is not none }

pub fn State.open(edit self, id: Name, label: Tally, boundaries: Name, take poured: Hopper) {
  if @released.has(id) { fail Rejection.exists(id) }
  @machine.open(id, label, @boundaries_named(boundaries), poured)
}

// A feed is one change, so a crash can't leave a stone between the hopper and its tray.
pub fn State.feed(edit self) {
  claim @machine.parcel?.sign_off == old @machine.parcel?.sign_off
  claim @machine.parcel?.relabeling == old @machine.parcel?.relabeling
  claim identical(@hand_grades, old @hand_grades) and identical(@closings, old @closings)

  if @machine.is_sorting() and @machine.feed() is some(stone) {
    id = @machine.parcel?.id else panic("the stone came from a parcel")
    @stones.insert((id, stone.number), stone)
  }
}

pub fn State.relabel(
  edit self,
  id: Name,
  by: Supervisor,
  label: Tally,
  reason: NewReason,
  now: Moment,
) {
  @parcel(id).check_new_label(label)
  if @released.has(id) { fail Rejection.released }

  // Those refusals meet what `Parcel.relabel` requires of the parcel.
  prove @machine.parcel is some(inside)
    and inside.relabeling is none
    and inside.label != label
    and inside.released_at is none
  @machine.relabel(id, label, by.name, reason, now)
}

pub fn State.sign(
  edit self,
  id: Name,
  by: Supervisor,
  difference: Tally,
  reason: NewReason,
  now: Moment,
) {
  if @released.has(id) { fail Rejection.released }
  @machine.sign(id, SignOff { supervisor: by.name, difference, reason, at: now })
}

pub fn State.release(edit self, id: Name, now: Moment) {
  if @released.has(id) { fail Rejection.released }
  @released.insert(id, @machine.release(id, now))
}

pub fn State.parcel(self, id: Name) -> Parcel { @released.get(id) else @machine.parcel_named(id) }

pub fn State.stones_after(self, id: Name, number: Int, limit: Int) -> List<StoneRecord> {
  @stones.all().under(id).after((id, number)).limit(limit).values()
}
