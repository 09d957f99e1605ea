// What `run` promises, by subject. Each command is accepted exactly when it should be, and then
// does what was asked. None of this is built, and `run` has a claim for each function here.
part of commands

// What `run` was given. Below, `after` is the state that it left, and `accepted` says whether it
// succeeded.
data Call { before: State, command: Command, supervisor: Supervisor?, tokens: Tokens, now: Moment }

// ## LOAD

spec fn Call.loads_when_allowed(self, after: State, accepted: Bool) -> Bool {
  if @command is :load(boundaries) {
    accepted == (@before.loaded(boundaries.name) is none)
      and (not accepted or after.loaded(boundaries.name) == boundaries)
  }
}

// ## OPEN

spec fn Call.opens_when_allowed(self, accepted: Bool) -> Bool {
  if @command is :open(asked) {
    accepted
      == (@before.machine.parcel is none
        and not @before.has_released(asked.id)
        and @before.loaded(asked.boundaries) is not none)
  }
}

spec fn Call.opens_as_asked(self, after: State, accepted: Bool) -> Bool {
  if accepted and @command is :open(asked) {
    after.machine.parcel is some(opened)
      and opened.id == asked.id
      and opened.label == asked.label
      and after.loaded(asked.boundaries) == opened.boundaries
      and after.machine.hopper.left == asked.contents
  }
}

// ## RELABEL

spec fn Call.relabels_when_allowed(self, accepted: Bool) -> Bool {
  if @command is :relabel(id, label, reason) {
    accepted
      == (@supervisor is not none
        and not @tokens.appear_in(reason)
        and not @before.has_released(id)
        and @before.machine.parcel is some(was)
        and was.id == id
        and was.relabeling is none
        and was.label != label)
  }
}

// Only RELABEL changes a label, and that's in the name of the supervisor who sent it.
spec fn Call.relabels_only_as_asked(self, after: State, accepted: Bool) -> Bool {
  if accepted and @command is :relabel(_, label, reason) {
    @supervisor is some(sender)
      and @before.machine.parcel is some(was)
      and after.machine.parcel is some(relabeled)
      and relabeled.label == label
      and is_tolerance_for(label.stones, relabeled.tolerance)
      and relabeled.relabeling == Relabeling {
        supervisor: sender.name,
        was: was.label,
        earlier_sign_off: was.sign_off,
        reason,
        at: @now,
      }
  } else {
    after.machine.parcel is none
      or after.machine.parcel?.relabeling == @before.machine.parcel?.relabeling
  }
}

// A new label never clears trays that differ from it, whatever was signed for before.
spec fn Call.relabeling_clears_only_a_match(self, after: State, accepted: Bool) -> Bool {
  if accepted and @command is :relabel(_, _, _) and after.machine.parcel is some(relabeled) {
    relabeled.may_unlock() == (after.machine.hopper.is_empty() and relabeled.matches_label())
  }
}

spec fn Call.relabels_with_no_token(self, after: State, accepted: Bool) -> Bool {
  if accepted and after.machine.parcel?.relabeling is some(relabeled) {
    @before.machine.parcel?.relabeling == relabeled or not @tokens.appear_in(relabeled.reason)
  }
}

// ## SIGN

spec fn Call.signs_when_allowed(self, accepted: Bool) -> Bool {
  if @command is :sign(id, difference, reason) {
    accepted
      == (@supervisor is not none
        and not @tokens.appear_in(reason)
        and not @before.has_released(id)
        and @before.machine.parcel is some(was)
        and was.id == id
        and was.awaits(difference))
  }
}

// Only SIGN adds a signature, and that's in the name of the supervisor who sent it.
spec fn Call.signs_only_as_asked(self, after: State, accepted: Bool) -> Bool {
  if accepted and @command is :sign(_, difference, reason) {
    @supervisor is some(signer)
      and after.machine.parcel?.sign_off
        == SignOff { supervisor: signer.name, difference, reason, at: @now }
  } else if accepted and @command is :relabel(_, _, _) {
    after.machine.parcel?.sign_off is none
  } else {
    after.machine.parcel is none
      or after.machine.parcel?.sign_off == @before.machine.parcel?.sign_off
  }
}

spec fn Call.signs_with_no_token(self, after: State, accepted: Bool) -> Bool {
  if accepted and after.machine.parcel?.sign_off is some(signed) {
    @before.machine.parcel?.sign_off == signed or not @tokens.appear_in(signed.reason)
  }
}

// ## RELEASE

spec fn Call.releases_when_allowed(self, after: State, accepted: Bool) -> Bool {
  if @command is :release(id) {
    accepted
        == (not @before.has_released(id)
          and @before.machine.parcel is some(was)
          and was.id == id
          and was.may_unlock())
      and (not accepted or after.has_released(id))
  }
}

// ## ASSIGN and REGRADE

spec fn Call.assigns_when_allowed(self, accepted: Bool) -> Bool {
  if @command is :assign(id, grade, stones) {
    accepted
      == (@supervisor is not none and every number in stones {
        @before.may_grade(id, number, grade) and @before.decided(id, number) is none
      })
  }
}

spec fn Call.regrades_when_allowed(self, accepted: Bool) -> Bool {
  if @command is :regrade(id, grade, number, reason) {
    accepted
      == (@supervisor is not none
        and not @tokens.appear_in(reason)
        and @before.may_grade(id, number, grade)
        and @before.decided(id, number) is some(was)
        and was.regrading is none
        and was.assigned.grade != grade)
  }
}

// Just the stones that are named get a decision, in the name of the supervisor who sent it.
spec fn Call.grades_only_as_asked(self, after: State, accepted: Bool) -> Bool {
  if accepted {
    every id: Name, number: Int {
      graded = after.decided(id, number)
      match @command {
        :assign(named, grade, stones) if named == id and stones.has(number) =>
          @decision_for(grade) is some(decision) and graded?.assigned == decision
        :regrade(named, grade, stone, reason) if named == id and stone == number => @decision_for(
          grade
        ) is some(decision) and graded?.regrading == Regrading { decision, reason }
        else => graded == @before.decided(id, number)
      }
    }
  }
}

// Returns none if no supervisor sent the command.
spec fn Call.decision_for(self, grade: Name) -> Decision? {
  sender = try @supervisor
  Decision { grade, supervisor: sender.name, at: @now }
}

spec fn Call.regrades_with_no_token(self, after: State, accepted: Bool) -> Bool {
  every id: Name, number: Int {
    if accepted and after.decided(id, number)?.regrading is some(regraded) {
      @before.decided(id, number)?.regrading == regraded or not @tokens.appear_in(regraded.reason)
    }
  }
}

// ## CLOSE

spec fn Call.closes_when_allowed(self, accepted: Bool) -> Bool {
  if @command is :close(id) {
    accepted == (@supervisor is not none and @before.may_close(id))
  }
}

// Just the parcel that's named is closed, in the name of the supervisor who sent it.
spec fn Call.closes_only_as_asked(self, after: State, accepted: Bool) -> Bool {
  every id: Name {
    if accepted and @command == :close(id) {
      @supervisor is some(sender)
        and after.closing(id) == Closing { supervisor: sender.name, at: @now }
    } else {
      after.closing(id) == @before.closing(id)
    }
  }
}
