// Parses a line into a request. README.md lists the commands.
import ./grading { Band, Boundaries, Grade }
import ./rejection { Rejection }
import ./units { Name }

pub type Request = query(Query) | command(Command)
pub type Query = grades(boundaries: Name)
pub type Command = load(Boundaries)

pub fn parse(line: [u8]) -> Request {
  words = (line.utf8() else fail Rejection.unknown).words().list()
  match words[..] {
    ["LOAD", name, _, ..] =>
      :command(:load(Boundaries(parse_name(name), words[2..].map(parse_grade))))
    ["GRADES", name] => :query(:grades(parse_name(name)))
    [word, ..] if usage(word) is some(form) => fail Rejection.usage(form)
    else => fail Rejection.unknown
  }
}

table usage(command: Str) -> Str? {
  "LOAD"   => "LOAD boundaries grade:carats-carats:color-color ..."
  "GRADES" => "GRADES boundaries"
  else     => none
}

fn parse_name(word: Str) -> Name {
  Name.of(word) else fail Rejection.invalid("a name is 1 to 32 letters, digits and - _ . /")
}

// ## Grades

fn parse_grade(word: Str) -> Grade {
  [name, weights, colors] =
    word.split(':').list()[..] else fail Rejection.invalid("a grade looks like white:0.5-2:0-300")
  Grade {
    name: parse_name(name),
    weight: parse_band(weights, units.weight_range, units.read_carats)
      else fail Rejection.invalid("the carats of {name} have to rise, within 0-100"),
    color: parse_band(colors, units.color_range, text => text.parse_digits(10))
      else fail Rejection.invalid("the colors of {name} have to rise, within 0-1000"),
  }
}

fn parse_band(word: Str, range: Int, read_number: fn(Str) -> Int?) -> Band? {
  (first, second) = word.cut('-')
  (from, to) = (try read_number(first), try read_number(try second))
  if 0 <= from < to <= range { Band { from, to } } else { none }
}
