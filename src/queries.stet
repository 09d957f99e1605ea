// The requests that only read.
import ./grading { Grade }
import ./parcel { Parcel }
import ./protocol { Query }
import ./state { State }
import ./units { carats }

// Returns the reply.
pub fn run(state: State, query: Query) -> Text {
  match query {
    :grades(name) => listing(state.boundaries_named(name).grades.map(grade_line))
    :status => if state.machine.parcel is some(parcel) {
      "OK {progress(parcel)}"
    } else {
      "OK status=empty"
    }
  }
}

fn progress(parcel: Parcel) -> Text {
  "status={parcel.status().name} parcel={parcel.id} sorted={parcel.total().stones}"
}

fn listing(lines: [Text]) -> Text {
  var reply = "OK lines={lines.size}"
  for line in lines { reply.add("\n{line}") }
  reply
}

fn grade_line(grade: Grade) -> Text {
  Grade { name, weight, color } = grade
  "{name}:{carats(weight.from)}-{carats(weight.to)}:{color.from}-{color.to}"
}
