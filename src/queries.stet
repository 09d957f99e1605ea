// The requests that only read.
import ./grading { Grade }
import ./protocol { Query }
import ./state { State }
import ./units { carats }

// Returns the reply.
pub fn run(state: State, query: Query) -> Text {
  match query {
    :grades(name) => listing(state.boundaries_named(name).grades.map(grade_line))
  }
}

fn listing(lines: [Text]) -> Text {
  var reply = "OK lines={lines.size}"
  for line in lines { reply.add("\n{line}") }
  reply
}

fn grade_line(grade: Grade) -> Text {
  Grade { name, weight, color } = grade
  "{name}:{carats(weight.from)}-{carats(weight.to)}:{color.from}-{color.to}"
}
