// A sorter works out the trays and the account by hand, from the stones' lines alone. These models
// use none of the program's code, so that a slip there isn't repeated here.
import server/scenarios
import ./client { field, listed, send, sort }
import ./setups { with_large_parcel, with_released_parcel }

with scenarios

// Returns the two ends of a reading such as 0.6014+-0.0005, in units of its last digit.
fn ends(reading: Str) -> (Int, Int) {
  [value, uncertainty] = reading.replace(".", "")
      .split_text("+-")
      .filter_map(part => part.to_int())[..]
    else panic("{reading} isn't a reading")
  (value - uncertainty, value + uncertainty)
}

// ## Trays

// The tray that a sorter would choose from a stone's line, by the standard boundaries.
fn tray_by_hand(line: Str) -> Text {
  (lightest, heaviest) = ends(field(line, "carats"))
  (palest, darkest) = ends(field(line, "color"))
  if heaviest < 5_000 { return "small" }
  if lightest < 5_000 or palest < 400 <= darkest { return "review" }
  if darkest < 400 { "white" } else { "tinted" }
}

test "a sorter can work out each stone's tray and the report from what's polled" {
  with_large_parcel(() => {
    stones = listed("POLL P1") + listed("POLL P1 500")
    for line in stones { expect field(line, "tray") == tray_by_hand(line) }

    report = listed("REPORT P1")
    for at, tray in ["small", "white", "tinted", "review"] {
      readings =
        stones.filter(line => field(line, "tray") == tray).map(line => ends(field(line, "carats")))
      weight = readings.sum(((low, high)) => (low + high) / 2)
      expect not readings.is_empty()
      carats = "{weight / 10_000}.{(weight % 10_000).zero_pad(4)}"
      expect report[at] == "tray {tray} stones={readings.size} carats={carats}"
    }
  })
}

// ## Accounts

// The grades that a sorter would allow from a stone's line, by the standard boundaries.
fn possible_by_hand(line: Str) -> List<Text> {
  (lightest, heaviest) = ends(field(line, "carats"))
  (palest, darkest) = ends(field(line, "color"))
  var possible = List<Text>()
  if lightest < 5_000 { possible.push("small") }
  if heaviest >= 5_000 and palest < 400 { possible.push("white") }
  if heaviest >= 5_000 and darkest >= 400 { possible.push("tinted") }
  possible
}

fn amounts_by_hand(lines: [Text]) -> Text {
  weight = lines.map(line => ends(field(line, "carats"))).sum(((low, high)) => (low + high) / 2)
  "stones={lines.size} carats={weight / 10_000}.{(weight % 10_000).zero_pad(4)}"
}

// Returns P1's account as a sorter would write it. `chosen` has the grade for each stone's line, if
// it was given one by hand.
fn account_on_paper(stones: [Text], chosen: Map<Text, Text>) -> List<Text> {
  var account = List<Text>()
  for place in ["small", "white", "tinted", "review"] {
    lines = stones.filter(line => (chosen.get(line) else field(line, "tray")) == place)
    account.push(
      if place == "review" {
        "pending {amounts_by_hand(lines)}"
      } else {
        "grade {place} {amounts_by_hand(lines)} hand={lines.count(line => chosen.has(line))}"
      }
    )
  }

  account.push("total {amounts_by_hand(stones)}")
  account
}

test "after each decision, the account is what a sorter would work out on paper" {
  with_released_parcel(() => {
    sort("P1 standard 1000 500 seed=2")
    expect send("neo", "RELEASE P1") == "OK status=released"
    stones = listed("POLL P1") + listed("POLL P1 500")
    var chosen = Map<Text, Text>()
    for at, line in stones.filter(line => field(line, "tray") == "review") {
      (number, possible) = (line.words().list()[1], possible_by_hand(line))
      expect listed("REVIEW P1")[at] == "{line} could={possible.join(",")}"
      (first, second) = (possible[at % 2], possible[1 - at % 2])
      for (request, grade) in [
        ("ASSIGN P1 {first} {number}", first),
        ("REGRADE P1 {second} {number} why", second),
      ] {
        expect send("neo", request).starts_with("OK pending=")
        chosen[line] = grade
        expect listed("ACCOUNT P1") == account_on_paper(stones, chosen)
      }
    }

    expect chosen.size > 3
  })
}
