// The requests that only read.
import ./account { Account, Closing }
import ./grading { Grade }
import ./hand_grading { Decision, HandGrade }
import ./inspection { Inspected }
import ./machine { StoneRecord }
import ./parcel { Parcel, Relabeling, SignOff }
import ./protocol { Query }
import ./state { State }
import ./units { amounts, carats, Measurement }

const page_size = 500

// Returns the reply.
pub fn run(state: State, query: Query) -> Text {
  match query {
    :grades(name) =>
      listing("boundaries={name}", state.boundaries_named(name).grades.map(grade_line))
    :status => {
      parcel = state.machine.parcel else return "OK status=empty"
      "OK {progress(parcel)}"
    }
    :poll(id, after) =>
      listing(progress(state.parcel(id)), state.stones_after(id, after, page_size).map(stone_line))
    :report(id) => {
      parcel = state.parcel(id)
      listing(progress(parcel), reconciliation(parcel))
    }
    :review(id, after) => {
      parcel = state.parcel(id)
      stones = state.review_stones_after(id, after, page_size)
      listing(
        progress(parcel),
        stones.map(stone => review_line(parcel, stone, state.hand_grade(id, stone.number))),
      )
    }
    :account(id) => {
      parcel = state.parcel(id)
      listing(progress(parcel), account_lines(parcel, state.account(parcel)))
    }
    :unclosed(after) => {
      ids = state.unclosed_after(after, page_size)
      listing("", ids.map(id => "parcel {id} pending={state.pending_count(id)}"))
    }
  }
}

fn listing(heading: Str, lines: [Text]) -> Text {
  var reply = "OK lines={lines.size}"
  if not heading.is_empty() { reply.add(" {heading}") }
  for line in lines { reply.add("\n{line}") }
  reply
}

fn progress(parcel: Parcel) -> Text {
  "status={parcel.status().name} parcel={parcel.id} sorted={parcel.total().stones}"
}

fn grade_line(grade: Grade) -> Text {
  Grade { name, weight, color } = grade
  "{name}:{carats(weight.from)}-{carats(weight.to)}:{color.from}-{color.to}"
}

fn stone_line(stone: StoneRecord) -> Text {
  Inspected { measured: Measurement { weight, color }, was_remeasured } = stone.inspected
  "stone {stone.number} tray={stone.tray} carats={carats(weight.value)}+-{carats(weight.uncertainty)}"
    + " color={color.value}+-{color.uncertainty} passes={if was_remeasured { 2 } else { 1 }}"
}

fn review_line(parcel: Parcel, stone: StoneRecord, hand_grade: HandGrade?) -> Text {
  possible = parcel.boundaries.possible_grades(stone.inspected.measured)
  var line = "{stone_line(stone)} could={possible.join(",")}"
  graded = hand_grade else return line
  Decision { grade, supervisor, at } = graded.latest()
  line.add(" grade={grade} by={supervisor} at={at}")
  if graded.regrading is some(regrading) {
    was = graded.assigned
    line.add(" was={was.grade} was_by={was.supervisor} was_at={was.at} reason={regrading.reason}")
  }

  line
}

fn reconciliation(parcel: Parcel) -> List<Text> {
  var lines = List<Text>()
  for at, tray in parcel.trays { lines.push("tray {parcel.tray_name(at)} {amounts(tray)}") }
  lines.push("total {amounts(parcel.total())}")
  lines.push("label {amounts(parcel.label)}")
  lines.push("difference {amounts(parcel.difference())} tolerance={carats(parcel.tolerance)}")
  lines.push(
    "run boundaries={parcel.boundaries.name} remeasured={parcel.remeasured}"
      + " doubles={parcel.doubles} unsettled={parcel.unsettled}"
  )
  if parcel.relabeling is some(Relabeling { supervisor, was, earlier_sign_off, reason, at }) {
    lines.push(
      "relabeled by={supervisor} at={at} was_stones={was.stones} was_carats={carats(was.weight)}"
        + " reason={reason}"
    )
    if earlier_sign_off is some(signed) { lines.push("was_signed {signature(signed)}") }
  }

  if parcel.sign_off is some(signed) { lines.push("signed {signature(signed)}") }
  if parcel.released_at is some(at) { lines.push("released at={at}") }
  lines
}

fn signature(signed: SignOff) -> Text {
  SignOff { supervisor, difference, reason, at } = signed
  "by={supervisor} at={at} {amounts(difference)} reason={reason}"
}

fn account_lines(parcel: Parcel, account: Account) -> List<Text> {
  var lines =
    account.entries.map(entry => "grade {entry.grade} {amounts(entry.total)} hand={entry.by_hand}")
  lines.push("pending {amounts(account.pending)}")
  lines.push("total {amounts(parcel.total())}")
  if account.closing is some(Closing { supervisor, at }) {
    lines.push("closed by={supervisor} at={at}")
  }

  lines
}
