// A parcel's stones by grade, whether the machine graded them or a supervisor did.
import ./parcel { Parcel }
import ./units { Name, Tally }

// `total` is the grade's tray together with its `by_hand` review stones.
pub data Entry { grade: Name, total: Tally, by_hand: Int }

pub data Closing { supervisor: Name, at: Moment }

pub data Account { entries: List<Entry>, pending: Tally, closing: Closing? }

// `by_hand` has the review stones that are now in each of the parcel's grades.
pub fn Account.new(parcel: Parcel, by_hand: [Tally], closing: Closing?) -> Account {
  require by_hand.size == parcel.boundaries.grades.size

  // The grades and the pending stones add up to all of the trays.
  claim result.entries.sum(entry => entry.total.stones) + result.pending.stones
    == parcel.trays.sum(tray => tray.stones)
  claim result.entries.sum(entry => entry.total.weight) + result.pending.weight
    == parcel.trays.sum(tray => tray.weight)

  // Each grade has its own tray and its own review stones.
  claim result.entries.size == by_hand.size and every at, entry in result.entries {
    entry.grade == parcel.boundaries.grades[at].name
      and entry.total.stones == parcel.trays[at].stones + by_hand[at].stones
      and entry.total.weight == parcel.trays[at].weight + by_hand[at].weight
      and entry.by_hand == by_hand[at].stones
  }

  var entries = List<Entry>(), pending = parcel.review_tray()
  for at, grade in parcel.boundaries.grades {
    moved = by_hand[at]
    entries.push(Entry {
      grade: grade.name,
      total: parcel.trays[at].plus(moved),
      by_hand: moved.stones,
    })

    pending = pending.minus(moved)
  }

  Account { entries, pending, closing }
}
