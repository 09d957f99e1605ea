// The requests that write. Each one edits a draft of the State, which is discarded if it fails.
import ./hopper { Hopper }
import ./protocol { Command }
import ./rejection { Rejection }
import ./state { State }
import ./supervisors { Supervisor }

// Returns the reply.
pub fn run(edit state: State, command: Command, supervisor: Supervisor?, now: Moment) -> Text {
  match command {
    :load(boundaries) => {
      state.load(boundaries)
      "OK grades={boundaries.grades.size}"
    }
    :open(opening) => {
      seed = opening.seed else Random.below(1_000_000_000)
      state.open(opening.id, opening.label, opening.boundaries, Hopper(opening.contents, seed))
      "OK seed={seed}"
    }
    :sign(id, difference, reason) => {
      state.sign(id, supervisor else fail Rejection.denied, difference, reason, now)
      "OK status=signed"
    }
    :release(id) => {
      state.release(id, now)
      "OK status=released"
    }
  }
}
