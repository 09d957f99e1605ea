import ./protocol
import ./samples { measured, standard }

fn verdict(grades: Str) -> Text {
  _ = protocol.parse("LOAD test {grades}") catch reason { return reason.reply() }
  "accepted"
}

test "a gap is reported where it begins, however narrow it is" {
  expect verdict("a:0-1:0-1000 b:1.0001-100:0-1000")
    == "ERR gap no grade takes 1.0000 ct at color 0"
  expect verdict("a:0.1-100:0-1000") == "ERR gap no grade takes 0.0000 ct at color 0"
  expect verdict("a:0-100:0-999") == "ERR gap no grade takes 0.0000 ct at color 999"
}

test "an overlap is reported with both grades" {
  expect verdict("a:0-1.0001:0-1000 b:1-100:0-1000")
    == "ERR overlap a and b both take 1.0000 ct at color 0"

  // Neither of these has a corner inside the other.
  expect verdict("across:0-100:400-500 down:1-2:0-1000")
    == "ERR overlap across and down both take 1.0000 ct at color 400"
}

test "grades needn't form a grid or come in order" {
  pinwheel = "n:0-2:600-1000 e:2-100:300-1000 s:1-100:0-300 w:0-1:0-600"
  expect verdict(pinwheel) == "ERR gap no grade takes 1.0000 ct at color 300"
  expect verdict("{pinwheel} middle:1-2:300-600") == "accepted"
}

fn strips(count: Int) -> Text {
  List.filled_by(count, i => "g{i}:{i}-{if i == count - 1 { 100 } else { i + 1 }}:0-1000").join(" ")
}

test "there can be 64 grades" {
  expect verdict(strips(64)) == "accepted"
  expect verdict(strips(65)) == "ERR invalid there can be 64 grades at most"
}

test "a stone is borderline as soon as its uncertainty reaches another grade" {
  boundaries = standard()
  expect boundaries.grade_of(measured(4_994, 100)) == 0
  expect boundaries.grade_of(measured(4_995, 100)) is none
  expect boundaries.grade_of(measured(5_004, 100)) is none
  expect boundaries.grade_of(measured(5_005, 100)) == 1
  expect boundaries.grade_of(measured(9_000, 394)) == 1
  expect boundaries.grade_of(measured(9_000, 395)) is none
  expect boundaries.grade_of(measured(9_000, 405)) == 2
}

test "a color boundary doesn't matter to a stone whose grade takes both colors" {
  expect standard().grade_of(measured(3_000, 400)) == 0
}

test "a grade is possible as soon as either end of the uncertainty reaches it" {
  boundaries = standard()
  expect boundaries.possible_grades(measured(4_994, 100)) == ["small"]
  expect boundaries.possible_grades(measured(4_995, 100)) == ["small", "white"]
  expect boundaries.possible_grades(measured(5_004, 404)) == ["small", "white", "tinted"]
  expect boundaries.possible_grades(measured(5_005, 394)) == ["white"]
  expect boundaries.possible_grades(measured(5_005, 395)) == ["white", "tinted"]
  expect boundaries.possible_grades(measured(5_005, 405)) == ["tinted"]
}
