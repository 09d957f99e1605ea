// Why a request was refused. A refused request changes nothing.
import ./units { amounts, carats, Color, Name, Tally, Weight }

pub type Rejection =
  | unknown
  | usage(Text)
  | invalid(Text)
  | exists(Name)
  | missing(Name)
  | gap(Weight, Color)
  | overlap(Name, Name, Weight, Color)
  | busy(Name)
  | sorting
  | locked(difference: Tally)
  | released
  | token
  | throttled
  | denied
  | token_in_reason
  | cleared
  | mismatch(difference: Tally)
  | relabeled
  | same_label
  | inside
  | closed
  | pending(stones: Int)
  | not_in_review(stone: Int)
  | graded(stone: Int, grade: Name)
  | regraded(stone: Int)
  | unassigned(stone: Int)
  | outside(stone: Int, possible: List<Name>)

// The first word is for programs, and the rest is for people.
pub fn Rejection.reply(self) -> Text {
  match self {
    :unknown => "ERR unknown there's no such command"
    :usage(form) => "ERR usage {form}"
    :invalid(why) => "ERR invalid {why}"
    :exists(name) => "ERR exists the name {name} has been used"
    :missing(name) => "ERR missing nothing is on record as {name}"
    :gap(weight, color) => "ERR gap no grade takes {carats(weight)} ct at color {color}"
    :overlap(first, second, weight, color) =>
      "ERR overlap {first} and {second} both take {carats(weight)} ct at color {color}"
    :busy(parcel) => "ERR busy {parcel} is in the machine"
    :sorting => "ERR sorting there are still stones in the hopper"
    :locked(difference) => "ERR locked the trays differ from the label by {amounts(difference)}"
    :released => "ERR released the parcel has left the machine"
    :token => "ERR token that isn't a supervisor's token"
    :throttled => "ERR throttled too many wrong tokens have come from this address"
    :denied => "ERR denied only a supervisor who has logged in may do that"
    :token_in_reason => "ERR invalid a reason can't contain a supervisor's token"
    :cleared => "ERR cleared the parcel can already be released"
    :mismatch(difference) => "ERR mismatch the difference to record is {amounts(difference)}"
    :relabeled => "ERR label the label has already been corrected"
    :same_label => "ERR label that's what the label already says"
    :inside => "ERR inside the parcel hasn't been released"
    :closed => "ERR closed the parcel's account is final"
    :pending(stones) =>
      "ERR pending the review tray has {stones.with_noun("stone", "stones")} left to assign"
    :not_in_review(stone) => "ERR stone the review tray has no stone {stone}"
    :graded(stone, grade) => "ERR graded stone {stone} is already in {grade}"
    :regraded(stone) => "ERR graded stone {stone} has already been corrected"
    :unassigned(stone) => "ERR pending stone {stone} hasn't been assigned a grade"
    :outside(stone, possible) => "ERR outside stone {stone} could only be {possible.join(",")}"
  }
}

// A caller who is guessing tokens, or speaking another protocol, gets no further lines run.
pub fn Rejection.ends_connection(self) -> Bool { self is :unknown | :token | :throttled }
