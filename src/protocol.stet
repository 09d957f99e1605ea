// Parses a line into a request. README.md lists the commands.
import ./grading { Band, Boundaries, Grade }
import ./hopper
import ./parcel
import ./reasons { has_letter_or_digit, NewReason }
import ./rejection { Rejection }
import ./units { Name, Tally, Weight }

pub type Request = query(Query) | command(Command) | log_in(token: Text)

pub type Query =
  | grades(boundaries: Name)
  | status
  | poll(parcel: Name, after: Int)
  | report(parcel: Name)
  | review(parcel: Name, after: Int)
  | account(parcel: Name)
  | unclosed(after: Name?)

pub type Command =
  | load(Boundaries)
  | open(Opening)
  | relabel(parcel: Name, label: Tally, reason: NewReason)
  | sign(parcel: Name, difference: Tally, reason: NewReason)
  | release(parcel: Name)
  | assign(parcel: Name, grade: Name, stones: Batch)
  | regrade(parcel: Name, grade: Name, stone: Int, reason: NewReason)
  | close(parcel: Name)

// The numbers of stones that are graded together.
pub type Batch = List<Int>
  where 1 <= it.size <= 500 and every j in 0..it.size {
    every i in 0..j { it[i] != it[j] }
  }

// `contents` is what the sealed parcel really holds, and `seed` chooses its made-up stones.
pub data Opening { id: Name, boundaries: Name, label: Tally, contents: Tally, seed: Int? = none }

const blanks = ascii_set(" \t\r")

pub fn parse(line: [u8]) -> Request {
  if line.all(c => blanks.has(c)) { fail Rejection.usage("a request begins with a command") }
  command = line.words().first()?.utf8() else fail Rejection.unknown
  form = usage(command) else fail Rejection.unknown
  text = line.utf8() else fail Rejection.invalid("a request has to be in UTF-8")
  words = text.words().list()
  match words[..] {
    ["LOAD", name, _, ..] =>
      :command(:load(Boundaries(parse_name(name), words[2..].map(parse_grade))))
    ["GRADES", name] => :query(:grades(parse_name(name)))
    ["OPEN", id, boundaries, stones, carats, ..] =>
      :command(:open(parse_opening(id, boundaries, parse_tally(stones, carats), words[5..])))
    ["STATUS"] => :query(:status)
    ["POLL", id] => :query(:poll(parse_name(id), 0))
    ["POLL", id, after] => :query(:poll(parse_name(id), parse_number(after)))
    ["REPORT", id] => :query(:report(parse_name(id)))
    // A token may have spaces in it, so it's the rest of the line.
    ["LOGIN", _, ..] => :log_in(text.trim().trim_prefix(command).trim())
    ["RELABEL", id, stones, carats, _, ..] =>
      :command(:relabel(parse_name(id), parse_label(stones, carats), parse_reason(words[4..])))
    ["SIGN", id, stones, carats, _, ..] =>
      :command(:sign(parse_name(id), parse_tally(stones, carats), parse_reason(words[4..])))
    ["RELEASE", id] => :command(:release(parse_name(id)))
    ["REVIEW", id] => :query(:review(parse_name(id), 0))
    ["REVIEW", id, after] => :query(:review(parse_name(id), parse_number(after)))
    ["ASSIGN", id, grade, _, ..] =>
      :command(:assign(parse_name(id), parse_name(grade), parse_batch(words[3..])))
    ["REGRADE", id, grade, stone, _, ..] => :command(
      :regrade(parse_name(id), parse_name(grade), parse_number(stone), parse_reason(words[4..]))
    )
    ["ACCOUNT", id] => :query(:account(parse_name(id)))
    ["CLOSE", id] => :command(:close(parse_name(id)))
    ["UNCLOSED"] => :query(:unclosed(none))
    ["UNCLOSED", after] => :query(:unclosed(parse_name(after)))
    else => fail Rejection.usage(form)
  }
}

// A word that isn't here isn't a command.
table usage(command: Str) -> Str? {
  "LOAD"     => "LOAD boundaries grade:carats-carats:color-color ..."
  "GRADES"   => "GRADES boundaries"
  "OPEN"     => "OPEN parcel boundaries stones carats [inside=stones,carats] [seed=number]"
  "STATUS"   => "STATUS"
  "POLL"     => "POLL parcel [after]"
  "REPORT"   => "REPORT parcel"
  "LOGIN"    => "LOGIN token"
  "RELABEL"  => "RELABEL parcel stones carats reason ..."
  "SIGN"     => "SIGN parcel stones carats reason ..."
  "RELEASE"  => "RELEASE parcel"
  "REVIEW"   => "REVIEW parcel [after]"
  "ASSIGN"   => "ASSIGN parcel grade stone ..."
  "REGRADE"  => "REGRADE parcel grade stone reason ..."
  "ACCOUNT"  => "ACCOUNT parcel"
  "CLOSE"    => "CLOSE parcel"
  "UNCLOSED" => "UNCLOSED [after]"
  else       => none
}

fn parse_name(word: Str) -> Name {
  Name.of(word) else fail Rejection.invalid("a name is 1 to 32 letters, digits and - _ . /")
}

fn parse_number(word: Str) -> Int {
  word.to_int() else fail Rejection.invalid("a whole number was expected")
}

fn parse_weight(word: Str) -> Weight {
  units.read_carats(word) else fail Rejection.invalid("carats are a number with up to 4 decimals")
}

fn parse_tally(stones: Str, carats: Str) -> Tally {
  Tally { stones: parse_number(stones), weight: parse_weight(carats) }
}

// ## Parcels

// A parcel may turn out to be empty, but can't be labeled so.
fn check_label(label: Tally) { check_figures(label, min_stones: 1) }

fn check_figures(figures: Tally, min_stones: Int = 0) {
  if figures.stones < min_stones or not hopper.can_hold(figures) {
    fail Rejection.invalid("a parcel has 1 to 100000 stones, of 0.02 to 40 ct each")
  }
}

fn parse_label(stones: Str, carats: Str) -> Tally {
  label = parse_tally(stones, carats)
  check_label(label)
  label
}

fn parse_opening(id: Str, boundaries: Str, label: Tally, options: [Str]) -> Opening {
  var opening = Opening {
    id: parse_name(id),
    boundaries: parse_name(boundaries),
    label,
    contents: label,
  }

  for option in options {
    match option.cut('=') {
      ("seed", some(seed)) => opening.seed = parse_number(seed)
      ("inside", some(contents)) if contents.cut(',') is (stones, some(carats)) =>
        opening.contents = parse_tally(stones, carats)
      else => fail Rejection.invalid("the options are inside=stones,carats and seed=number")
    }
  }

  // These come last, since a faulty name or option is refused ahead of the figures.
  check_label(label)
  check_figures(opening.contents)
  opening
}

fn parse_reason(words: [Str]) -> NewReason {
  text = words.join(" ")
  if not has_letter_or_digit(text) {
    fail Rejection.invalid("a reason needs at least one letter or digit (A-Z, a-z or 0-9)")
  }

  NewReason.of(text) else fail Rejection.invalid("a reason is up to 500 bytes of printable text")
}

fn parse_batch(words: [Str]) -> Batch {
  Batch.of(words.map(parse_number))
    else fail Rejection.invalid("up to 500 different stones can be assigned at once")
}

// ## Grades

fn parse_grade(word: Str) -> Grade {
  [name, weights, colors] =
    word.split(':').list()[..] else fail Rejection.invalid("a grade looks like white:0.5-2:0-300")
  Grade {
    name: parse_name(name),
    weight: parse_band(weights, units.weight_range, units.read_carats)
      else fail Rejection.invalid("the carats of {name} have to rise, within 0-100"),
    color: parse_band(colors, units.color_range, text => text.parse_digits(10))
      else fail Rejection.invalid("the colors of {name} have to rise, within 0-1000"),
  }
}

fn parse_band(word: Str, range: Int, read_number: fn(Str) -> Int?) -> Band? {
  (first, second) = word.cut('-')
  (from, to) = (try read_number(first), try read_number(try second))
  if 0 <= from < to <= range { Band { from, to } } else { none }
}
