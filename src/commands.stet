// The requests that write. Each one edits a draft of the State, which is discarded if it fails.
import ./account { Closing }
import ./hand_grading { Regrading, Decision }
import ./hopper { Hopper }
import ./parcel { is_tolerance_for, Relabeling, SignOff }
import ./protocol { Command }
import ./rejection { Rejection }
import ./state { State }
import ./supervisors { Supervisor, Tokens }
import ./units { Name }
import ./reasons

// Returns the reply.
pub fn run(
  edit state: State,
  command: Command,
  supervisor: Supervisor?,
  tokens: Tokens,
  now: Moment,
) -> Text {
  // Each command is accepted exactly when it should be, and then does what was asked.
  claim if command is :load(boundaries) {
    succeeds == ((old state).loaded(boundaries.name) is none)
      and (fails or state.loaded(boundaries.name) == boundaries)
  }

  claim if command is :open(asked) {
    succeeds
      == (old state.machine.parcel is none
        and not (old state).has_released(asked.id)
        and (old state).loaded(asked.boundaries) is not none)
  }

  claim if succeeds and command is :open(asked) {
    state.machine.parcel is some(opened)
      and opened.id == asked.id
      and opened.label == asked.label
      and state.loaded(asked.boundaries) == opened.boundaries
      and state.machine.hopper.left == asked.contents
  }

  claim if command is :sign(id, difference, reason) {
    succeeds
      == (supervisor is not none
        and not tokens.appear_in(reason)
        and not (old state).has_released(id)
        and old state.machine.parcel is some(was)
        and was.id == id
        and was.awaits(difference))
  }

  claim if command is :release(id) {
    succeeds
        == (not (old state).has_released(id)
          and old state.machine.parcel is some(was)
          and was.id == id
          and was.may_unlock())
      and (fails or state.has_released(id))
  }

  claim if command is :relabel(id, label, reason) {
    succeeds
      == (supervisor is not none
        and not tokens.appear_in(reason)
        and not (old state).has_released(id)
        and old state.machine.parcel is some(was)
        and was.id == id
        and was.relabeling is none
        and was.label != label)
  }

  // Only RELABEL changes a label, and that's in the name of the supervisor who sent it.
  claim if succeeds and command is :relabel(_, label, reason) {
    supervisor is some(sender)
      and old state.machine.parcel is some(was)
      and state.machine.parcel is some(relabeled)
      and relabeled.label == label
      and is_tolerance_for(label.stones, relabeled.tolerance)
      and relabeled.relabeling == Relabeling {
        supervisor: sender.name,
        was: was.label,
        earlier_sign_off: was.sign_off,
        reason,
        at: now,
      }
  } else {
    state.machine.parcel is none
      or state.machine.parcel?.relabeling == old state.machine.parcel?.relabeling
  }

  // A new label never clears trays that differ from it, whatever was signed for before.
  claim if succeeds and command is :relabel(_, _, _) and state.machine.parcel is some(relabeled) {
    relabeled.may_unlock() == (state.machine.hopper.is_empty() and relabeled.matches_label())
  }

  // Only SIGN adds a signature, and that's in the name of the supervisor who sent it.
  claim if succeeds and command is :sign(_, difference, reason) {
    supervisor is some(signer)
      and state.machine.parcel?.sign_off
        == SignOff { supervisor: signer.name, difference, reason, at: now }
  } else if succeeds and command is :relabel(_, _, _) {
    state.machine.parcel?.sign_off is none
  } else {
    state.machine.parcel is none
      or state.machine.parcel?.sign_off == old state.machine.parcel?.sign_off
  }

  // Hand grading is accepted exactly when it should be.
  claim if command is :assign(id, grade, stones) {
    succeeds
      == (supervisor is not none and every number in stones {
        (old state).may_grade(id, number, grade) and (old state).decided(id, number) is none
      })
  }

  claim if command is :regrade(id, grade, number, reason) {
    succeeds
      == (supervisor is not none
        and not tokens.appear_in(reason)
        and (old state).may_grade(id, number, grade)
        and (old state).decided(id, number) is some(was)
        and was.regrading is none
        and was.assigned.grade != grade)
  }

  claim if command is :close(id) {
    succeeds == (supervisor is not none and (old state).may_close(id))
  }

  // Just the stones that are named get a decision, in the name of the supervisor who sent it.
  claim if succeeds {
    every id: Name, number: Int {
      graded = state.decided(id, number)
      match command {
        :assign(named, grade, stones) if named == id and stones.has(number) => supervisor
            is some(sender)
          and graded?.assigned == Decision { grade, supervisor: sender.name, at: now }
        :regrade(named, grade, stone, reason) if named == id and stone == number => supervisor
            is some(sender)
          and graded?.regrading
            == Regrading { decision: Decision { grade, supervisor: sender.name, at: now }, reason }
        else => graded == (old state).decided(id, number)
      }
    }
  }

  // The same goes for a closing.
  claim every id: Name {
    if succeeds and command == :close(id) {
      supervisor is some(sender)
        and state.closing(id) == Closing { supervisor: sender.name, at: now }
    } else {
      state.closing(id) == (old state).closing(id)
    }
  }

  // Whatever the command, no reason that it puts on record has a token in it.
  claim if succeeds and state.machine.parcel?.sign_off is some(signed) {
    old state.machine.parcel?.sign_off == signed or not tokens.appear_in(signed.reason)
  }

  claim if succeeds and state.machine.parcel?.relabeling is some(relabeled) {
    old state.machine.parcel?.relabeling == relabeled or not tokens.appear_in(relabeled.reason)
  }

  claim if succeeds {
    every id: Name, number: Int {
      if state.decided(id, number)?.regrading is some(regraded) {
        (old state).decided(id, number)?.regrading == regraded
          or not tokens.appear_in(regraded.reason)
      }
    }
  }

  // Only a supervisor is told that a reason has a token in it.
  claim if fails Rejection.token_in_reason { supervisor is not none }

  match command {
    :load(boundaries) => {
      state.load(boundaries)
      "OK grades={boundaries.grades.size}"
    }
    :open(opening) => {
      seed = opening.seed else Random.below(1_000_000_000)
      state.open(opening.id, opening.label, opening.boundaries, Hopper(opening.contents, seed))
      "OK seed={seed}"
    }
    :relabel(id, label, reason) => {
      state.relabel(id, author_of(reason, supervisor, tokens), label, reason, now)
      "OK status={state.parcel(id).status().name}"
    }
    :sign(id, difference, reason) => {
      state.sign(id, author_of(reason, supervisor, tokens), difference, reason, now)
      "OK status=signed"
    }
    :release(id) => {
      state.release(id, now)
      "OK status=released"
    }
    :assign(id, grade, stones) => {
      state.assign(id, supervisor else fail Rejection.denied, grade, stones, now)
      "OK pending={state.pending_count(id)}"
    }
    :regrade(id, grade, stone, reason) => {
      state.regrade(id, author_of(reason, supervisor, tokens), grade, stone, reason, now)
      "OK pending={state.pending_count(id)}"
    }
    :close(id) => {
      state.close(id, supervisor else fail Rejection.denied, now)
      "OK account=closed"
    }
  }
}

// Returns the supervisor in whose name a reason may go on record, where any caller can read it. The
// login is checked first, so that nobody else can use a reason to try out tokens.
fn author_of(reason: reasons.NewReason, supervisor: Supervisor?, tokens: Tokens) -> Supervisor {
  author = supervisor else fail Rejection.denied
  if tokens.appear_in(reason) { fail Rejection.token_in_reason }
  author
}
