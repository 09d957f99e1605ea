fn refusal(line: [u8]) -> Text {
  _ = parse(line) catch reason { return reason.reply() }
  "accepted"
}

test "malformed boundaries are refused" {
  expect refusal("LOAD a all:0-100:0-1000") == "accepted"
  expect refusal("LOAD a").starts_with("ERR usage LOAD ")
  expect refusal("LOAD a! all:0-100:0-1000").starts_with("ERR invalid a name ")
  expect refusal("LOAD a all:0-100").starts_with("ERR invalid a grade ")
  expect refusal("LOAD a x:0-1:0-1000 x:1-100:0-1000") == "ERR invalid two grades are named x"
  expect refusal("LOAD a review:0-100:0-1000") == "ERR invalid review is the tray for hand review"

  weights = each("1", "1-1", "2-1", "-1-100", "0-100.0001", "0.00001-1", "0-x")
  expect refusal("LOAD a all:{weights}:0-1000").starts_with("ERR invalid the carats of all ")
}

test "colors are whole numbers within the sensor's range" {
  colors = each("0-1001", "0-0", "0.5-1000", "0-99999999999999999999")
  expect refusal("LOAD a all:0-100:{colors}").starts_with("ERR invalid the colors of all ")
}

test "no line makes the parser panic" (line: List<u8>) {
  _ = parse(line) catch _ { return }
}

const command_words: List<Text> = [
  "LOAD", "GRADES", "OPEN", "STATUS", "POLL", "REPORT", "LOGIN", "SIGN", "RELEASE", "REVIEW",
  "ASSIGN", "REGRADE", "ACCOUNT", "CLOSE", "UNCLOSED", "RELABEL",
]

test "a line's first word alone decides whether it's a command" (rest: List<u8>) {
  for word in command_words {
    expect not refusal(concat([word, " ", rest])).starts_with("ERR unknown ")
    expect refusal(concat([word, "X ", rest])).starts_with("ERR unknown ")
  }
}

test "only spaces, tabs and carriage returns make a line blank" {
  expect refusal(" \t\r ") == "ERR usage a request begins with a command"
  expect refusal(" {each("\u{0}", "\u{b}", "\u{c}", "\u{a0}", "status")} ")
    .starts_with("ERR unknown ")
}

// Random bytes seldom get past a line's first word.
test "no number makes the parser panic, wherever it stands" {
  numbers = [
    "0", "1", "-1", "9223372036854775807", "-9223372036854775808", "9223372036854775808",
    "922337203685477.5807", "-922337203685477.5808", "1e400", ".",
  ]
  for a in numbers {
    for b in numbers {
      for line in [
        "OPEN P1 std {a} {b}",
        "OPEN P1 std 1 1 inside={a},{b} seed={a}",
        "SIGN P1 {a} {b} why",
        "RELABEL P1 {a} {b} why",
        "LOAD a all:0-{a}:0-{b}",
        "POLL P1 {a}",
        "REVIEW P1 {a}",
        "ASSIGN P1 white {a} {b}",
        "REGRADE P1 white {a} why",
      ] {
        reply = refusal(line)
        expect reply == "accepted"
          or reply.starts_with("ERR invalid ")
          or reply.starts_with("ERR gap ")
      }
    }
  }
}

test "a parcel's contents match its label, unless the caller says otherwise" {
  label = Tally { stones: 3, weight: 15_000 }
  plain = Opening { id: "P1", boundaries: "std", label, contents: label }
  expect parse("OPEN P1 std 3 1.5") == :command(:open(plain))
  expect parse("OPEN P1 std 3 1.5 seed=9 inside=2,1")
    == :command(:open(Opening { ..plain, contents: Tally { stones: 2, weight: 10_000 }, seed: 9 }))
}

test "a parcel that the machine can't take is refused" {
  rest = each(
    "0 0",
    "-1 1",
    "1 -1",
    "1 0.0199",
    "1 40.0001",
    "100001 5000",
    "9223372036854775807 1",
    "1 1e30",
    "1.5 1",
    "1 1 inside=0,1",
    "1 1 inside=-1,1",
    "1 1 inside=1",
    "1 1 seed=x",
    "1 1 tolerance=9",
  )
  expect refusal("OPEN P1 std {rest}").starts_with("ERR invalid ")
}

test "a difference needs a reason, which can't forge a line of the report" {
  expect refusal("SIGN P1 +1 0.5 Letlapa le le oketsegileng, é") == "accepted"
  expect refusal("SIGN P1 1 0.5").starts_with("ERR usage SIGN ")
  expect refusal("SIGN P1 1 0.5 {"x".repeat(501)}").starts_with("ERR invalid a reason ")
  expect refusal("SIGN P1 1 0.5 a\u{1b}[2K").starts_with("ERR invalid a reason ")
}

const no_letter = "ERR invalid a reason needs at least one letter or digit (A-Z, a-z or 0-9)"

test "one letter or digit makes a reason, and nothing else does" {
  letters_and_digits = "ABCDEFGHIJKLMNOPQRSTUVWXYZabcdefghijklmnopqrstuvwxyz0123456789"
  for code in 0..256 {
    character = "{Char(u8(code))}"
    expect refusal("SIGN P1 1 0.5 \u{a0}\u{200b} é{character}\u{3000} ٣石...")
      == if letters_and_digits.contains(character) { "accepted" } else { no_letter }
  }
}

test "an assignment has 1 to 500 different stones" {
  most = List.filled_by(500, at => "{at + 1}").join(" ")
  expect refusal("ASSIGN P1 white {most}") == "accepted"
  expect refusal("ASSIGN P1 white").starts_with("ERR usage ASSIGN ")
  for stones in ["{most} 501", "3 3", "3 1 03", "3 x"] {
    expect refusal("ASSIGN P1 white {stones}").starts_with("ERR invalid ")
  }
}

test "a regrading's reason follows a signature's rules" {
  expect refusal("REGRADE P1 white 3").starts_with("ERR usage REGRADE ")
  for reason in ["é  7", "...", "\u{a0}", "a\u{1b}[2K", "x".repeat(500), "x".repeat(501)] {
    expect refusal("REGRADE P1 white 3 {reason}") == refusal("SIGN P1 1 0.5 {reason}")
  }
}

test "a relabeling's figures follow OPEN's rules, and its reason follows SIGN's" {
  expect refusal("RELABEL P1 4 2.4").starts_with("ERR usage RELABEL ")
  for stones in ["-1", "0", "1", "1.5", "100000", "100001"] {
    for carats in ["-1", "0", "0.0199", "0.02", "1.00001", "40", "40.0001", "4000000", "x"] {
      expect refusal("RELABEL P1 {stones} {carats} why") == refusal("OPEN P1 std {stones} {carats}")
    }
  }

  for reason in ["é  7", "...", "\u{a0}", "a\u{1b}[2K", "x".repeat(500), "x".repeat(501)] {
    expect refusal("RELABEL P1 1 0.5 {reason}") == refusal("SIGN P1 1 0.5 {reason}")
  }
}
