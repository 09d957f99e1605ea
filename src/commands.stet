// The requests that write. Each one edits a draft of the State, which is discarded if it fails.
part command_promises

import ./account { Closing }
import ./hand_grading { Decision, Regrading }
import ./hopper { Hopper }
import ./parcel { is_tolerance_for, Relabeling, SignOff }
import ./protocol { Command }
import ./reasons { NewReason }
import ./rejection { Rejection }
import ./state { State }
import ./supervisors { Supervisor, Tokens }
import ./units { Name }

// Returns the reply.
pub fn run(
  edit state: State,
  command: Command,
  supervisor: Supervisor?,
  tokens: Tokens,
  now: Moment,
) -> Text {
  spec call = Call { before: old state, command, supervisor, tokens, now }

  claim call.loads_when_allowed(state, succeeds)

  claim call.opens_when_allowed(succeeds)
  claim call.opens_as_asked(state, succeeds)

  claim call.relabels_when_allowed(succeeds)
  claim call.relabels_only_as_asked(state, succeeds)
  claim call.relabeling_clears_only_a_match(state, succeeds)
  claim call.relabels_with_no_token(state, succeeds)

  claim call.signs_when_allowed(succeeds)
  claim call.signs_only_as_asked(state, succeeds)
  claim call.signs_with_no_token(state, succeeds)

  claim call.releases_when_allowed(state, succeeds)

  claim call.assigns_when_allowed(succeeds)
  claim call.regrades_when_allowed(succeeds)
  claim call.grades_only_as_asked(state, succeeds)
  claim call.regrades_with_no_token(state, succeeds)

  claim call.closes_when_allowed(succeeds)
  claim call.closes_only_as_asked(state, succeeds)

  // Only a supervisor is told that a reason has a token in it.
  claim if fails Rejection.token_in_reason { supervisor is not none }

  match command {
    :load(boundaries) => {
      state.load(boundaries)
      "OK grades={boundaries.grades.size}"
    }
    :open(opening) => {
      seed = opening.seed else Random.below(1_000_000_000)
      state.open(opening.id, opening.label, opening.boundaries, Hopper(opening.contents, seed))
      "OK seed={seed}"
    }
    :relabel(id, label, reason) => {
      state.relabel(id, author_of(reason, supervisor, tokens), label, reason, now)
      "OK status={state.parcel(id).status().name}"
    }
    :sign(id, difference, reason) => {
      state.sign(id, author_of(reason, supervisor, tokens), difference, reason, now)
      "OK status=signed"
    }
    :release(id) => {
      state.release(id, now)
      "OK status=released"
    }
    :assign(id, grade, stones) => {
      state.assign(id, supervisor else fail Rejection.denied, grade, stones, now)
      "OK pending={state.pending_count(id)}"
    }
    :regrade(id, grade, stone, reason) => {
      state.regrade(id, author_of(reason, supervisor, tokens), grade, stone, reason, now)
      "OK pending={state.pending_count(id)}"
    }
    :close(id) => {
      state.close(id, supervisor else fail Rejection.denied, now)
      "OK account=closed"
    }
  }
}

// Returns the supervisor in whose name a reason may go on record, where any caller can read it. The
// login is checked first, so that nobody else can use a reason to try out tokens.
fn author_of(reason: NewReason, supervisor: Supervisor?, tokens: Tokens) -> Supervisor {
  author = supervisor else fail Rejection.denied
  if tokens.appear_in(reason) { fail Rejection.token_in_reason }
  author
}
