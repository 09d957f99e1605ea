fn refusal(line: Str) -> Text {
  _ = parse(line) catch reason { return reason.reply() }
  "accepted"
}

test "malformed boundaries are refused" {
  expect refusal("LOAD a all:0-100:0-1000") == "accepted"
  expect refusal("LOAD a").starts_with("ERR usage LOAD ")
  expect refusal("LOAD a! all:0-100:0-1000").starts_with("ERR invalid a name ")
  expect refusal("LOAD a all:0-100").starts_with("ERR invalid a grade ")
  expect refusal("LOAD a x:0-1:0-1000 x:1-100:0-1000") == "ERR invalid two grades are named x"
  expect refusal("LOAD a review:0-100:0-1000") == "ERR invalid review is the tray for hand review"

  weights = each("1", "1-1", "2-1", "-1-100", "0-100.0001", "0.00001-1", "0-x")
  expect refusal("LOAD a all:{weights}:0-1000").starts_with("ERR invalid the carats of all ")
}

test "colors are whole numbers within the sensor's range" {
  colors = each("0-1001", "0-0", "0.5-1000", "0-99999999999999999999")
  expect refusal("LOAD a all:0-100:{colors}").starts_with("ERR invalid the colors of all ")
}

test "no line makes the parser panic" (line: List<u8>) {
  _ = parse(line) catch _ { return }
}
