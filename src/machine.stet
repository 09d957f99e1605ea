// The machine, which has room for one parcel.
import server/store
import ./grading { Boundaries, surely_belongs }
import ./hopper { Hopper }
import ./inspection { Inspected }
import ./parcel { is_tolerance_for, Parcel, SignOff }
import ./reasons { NewReason }
import ./rejection { Rejection }
import ./units { could_be, Name, Tally }

// What became of one stone. A parcel's stones are numbered from 1.
pub data StoneRecord { number: Int, tray: Name, inspected: Inspected }

pub type Machine {
  pub readonly parcel: Parcel? = none,
  pub readonly hopper: Hopper = Hopper(Tally {}, 0),
}
  // A parcel isn't sorted until its last stone has left the hopper, so none is left for the next.
  claim (@hopper.left.stones > 0) == (@parcel is some(inside) and not inside.is_sorted)
  claim if @parcel is some(inside) { inside.released_at is none }
  // Nothing displaces a parcel or changes its terms, but for one relabeling that keeps the first
  // figures. It leaves only when its trays may unlock.
  claim every method {
    if old @parcel is some(was) {
      match @parcel {
        some(now) => now.id == was.id
          and now.boundaries == was.boundaries
          and if now.relabeling == was.relabeling {
            now.label == was.label and now.tolerance == was.tolerance
          } else {
            was.relabeling is none
              and now.relabeling?.was == was.label
              and is_tolerance_for(now.label.stones, now.tolerance)
          }
        none => was.may_unlock()
      }
    }
  }
  // No stone appears or disappears while a parcel is inside.
  claim every method {
    if old @parcel is some(was) and @parcel is some(now) {
      @hopper.left.stones + now.trays.sum(tray => tray.stones)
        == old @hopper.left.stones + was.trays.sum(tray => tray.stones)
    }
  }
  // A signature stays as it was recorded, and so do the trays that it's for. If the parcel is
  // relabeled, it's kept with the first figures.
  claim every method {
    if old @parcel is some(was) and was.sign_off is not none and @parcel is some(now) {
      now.trays == was.trays
        and if now.relabeling == was.relabeling {
          now.sign_off == was.sign_off
        } else {
          now.relabeling?.earlier_sign_off == was.sign_off
        }
    }
  }

pub Machine is store.Row

pub fn Machine.new() -> Machine { Machine {} }

// Breaks a parcel's seal, and pours what it really holds into the hopper.
pub fn Machine.open(
  edit self,
  id: Name,
  label: Tally,
  boundaries: Boundaries,
  take poured: Hopper,
) {
  require label.stones >= 1

  // A parcel only goes into an empty machine.
  claim succeeds == (old @parcel is none)
  claim if fails { identical(self, old self) }

  // It's the parcel that was asked for, with empty trays and no signature.
  claim if succeeds { identical(@hopper, old poured) }
  claim if succeeds {
    @parcel is some(opened)
      and opened.id == id
      and opened.label == label
      and opened.boundaries == boundaries
      and is_tolerance_for(label.stones, opened.tolerance)
      and opened.sign_off is none
      and every tray in opened.trays { tray.stones == 0 and tray.weight == 0 }
  }

  if @parcel is some(inside) { fail Rejection.busy(inside.id) }
  var parcel = Parcel(id, label, boundaries)
  if poured.is_empty() { parcel.finish_sorting() }
  @parcel = parcel
  @hopper = poured
}

pub fn Machine.is_sorting(self) -> Bool { not @hopper.is_empty() }

// Feeds one load past the instruments. Returns none if it went back to the hopper.
pub fn Machine.feed(edit self) -> StoneRecord? {
  require @is_sorting()

  // The trays gain one stone if there's a record of it. Otherwise nothing has moved.
  claim old @parcel is some(before) and @parcel is some(after) and match result {
    some(record) => record.number == after.trays.sum(tray => tray.stones)
      and record.number == before.trays.sum(tray => tray.stones) + 1
    none => after.trays == before.trays and @hopper.left == old @hopper.left
  }

  // The hopper loses just that stone, and its true weight is within the record's uncertainty.
  claim if result is some(record) {
    @hopper.left.stones == old @hopper.left.stones - 1
      and could_be(record.inspected.measured.weight, old @hopper.left.weight - @hopper.left.weight)
  }

  // The record holds just what was found by inspecting the hopper's load, for this parcel's grades.
  claim if result is some(record) and @parcel is some(inside) {
    any Hopper.feed returned fed {
      any inspection.inspect_load(boundaries, inspected) returned found {
        inspected == fed and boundaries == inside.boundaries and found == :single(record.inspected)
      }
    }
  }

  // It's within the instruments' range, where only spanning two grades leaves none certain.
  claim if result is some(record) { record.inspected.measured.is_in_range() }

  // The tray that the record names gains the stone and its weight, and no other tray changes.
  claim if result is some(record) and old @parcel is some(before) and @parcel is some(after) {
    every at, tray in after.trays {
      before.trays.get(at) is some(was)
        and if after.is_tray_named(at, record.tray) {
          tray.stones == was.stones + 1
            and tray.weight == was.weight + record.inspected.measured.weight.value
        } else {
          tray == was
        }
    }
  }

  // It names a grade that's certain, or else hand review after a second pass.
  claim if result is some(StoneRecord { tray, inspected, .. }) and @parcel is some(inside) {
    if tray == "review" {
      inspected.was_remeasured and every grade in inside.boundaries.grades {
        not surely_belongs(grade, inspected.measured)
      }
    } else {
      any grade in inside.boundaries.grades {
        grade.name == tray and surely_belongs(grade, inspected.measured)
      }
    }
  }

  edit parcel = @parcel else panic("the stones in the hopper belong to a parcel")
  load = @hopper.feed()
  match inspection.inspect_load(parcel.boundaries, load) {
    :misfeed(misfeed) => {
      @hopper.put_back(load)
      parcel.note_misfeed(misfeed)
      none
    }
    :single(inspected) => {
      tray = parcel.add_stone(inspected)
      if @hopper.is_empty() { parcel.finish_sorting() }
      StoneRecord { number: parcel.total().stones, tray: parcel.tray_name(tray), inspected }
    }
  }
}

pub fn Machine.relabel(
  edit self,
  id: Name,
  label: Tally,
  supervisor: Name,
  reason: NewReason,
  now: Moment,
) {
  var parcel = @parcel_named(id)
  parcel.relabel(label, supervisor, reason, now)
  @parcel = parcel
}

pub fn Machine.sign(edit self, id: Name, sign_off: SignOff) {
  // Just a held parcel can be signed for, with its exact difference.
  claim succeeds == (old @parcel is some(was) and was.id == id and was.awaits(sign_off.difference))
  claim if succeeds { @parcel is some(signed) and signed.sign_off == sign_off }
  claim if fails { identical(self, old self) }

  // Signing moves no stone.
  claim @parcel?.trays == old @parcel?.trays and identical(@hopper, old @hopper)

  var parcel = @parcel_named(id)
  parcel.sign(sign_off)
  @parcel = parcel
}

// Unlocks the trays and empties the machine. Returns the parcel's final record.
pub fn Machine.release(edit self, id: Name, now: Moment) -> Parcel {
  claim succeeds == (old @parcel is some(was) and was.id == id and was.may_unlock())
  claim if succeeds {
    @parcel is none and result.id == id and result.released_at == now
  }

  claim if succeeds {
    old @parcel is some(was) and result.trays == was.trays and result.sign_off == was.sign_off
  }

  claim if fails { identical(self, old self) }

  var parcel = @parcel_named(id)
  parcel.release(now)
  @parcel = none
  parcel
}

// A caller names the parcel, so that a late or repeated request can't act on the next one.
pub fn Machine.parcel_named(self, id: Name) -> Parcel {
  if @parcel is some(inside) and inside.id == id { inside } else { fail Rejection.missing(id) }
}
