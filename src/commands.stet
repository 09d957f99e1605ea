// The requests that write. Each one edits a draft of the State, which is discarded if it fails.
import ./protocol { Command }
import ./state { State }

// Returns the reply.
pub fn run(edit state: State, command: Command) -> Text {
  match command {
    :load(boundaries) => {
      state.load(boundaries)
      "OK grades={boundaries.grades.size}"
    }
  }
}
