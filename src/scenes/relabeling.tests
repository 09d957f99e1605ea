// Relabeling a parcel whose figures were mistyped.
import tasks
import server/scenarios { kill, power_loss, start, wait }
import ./client { expect_refusals, field, listed, log_in, mpho_token, send, sort, without_times }
import ./setups {
  one_short, sign_for_shortage, stones_of_seed_228, with_held_parcel, with_machine,
  with_released_parcel, with_sorted,
}

with scenarios

test "a faulty relabeling gets the first refusal that applies, and changes nothing" {
  with_held_parcel(() => {
    report = send("reader", "REPORT GB-001")
    expect report.starts_with("OK lines=8 status=held ")
    expect_refusals("sorter", [
      ("RELABEL GB-001 4 2.4", "usage"),
      ("RELABEL nope 0 0 slip", "invalid"),
      ("RELABEL GB-001 4 2.4 slip", "denied"),
      ("RELABEL GB-001 5 3 slip", "denied"),
      ("RELABEL nope 4 2.4 slip", "denied"),
    ])
    expect_refusals("neo", [
      ("RELABEL GB-001 4 2.4", "usage"),
      ("RELABEL GB-001 4 2.4 ...", "invalid"),
      ("RELABEL GB-001 0 0 slip", "invalid"),
      ("RELABEL GB-001 4 0.07 slip", "invalid"),
      ("RELABEL GB-001 4 2.40001 slip", "invalid"),
      ("RELABEL nope 4 2.4 slip", "missing"),
      ("RELABEL GB-001 5 3.00 slip", "label"),
    ])
    expect send("reader", "REPORT GB-001") == report
  })
}

const relabel_to_match = "RELABEL GB-001 4 2.4 copied from the wrong packet"

const relabeled_report = """
  tray small stones=1 carats=0.4266
  tray white stones=0 carats=0.0000
  tray tinted stones=2 carats=1.3731
  tray review stones=1 carats=0.6014
  total stones=4 carats=2.4011
  label stones=4 carats=2.4000
  difference stones=0 carats=0.0011 tolerance=0.0140
  run boundaries=standard remeasured=1 doubles=1 unsettled=0
  relabeled by=mpho at=TIME was_stones=5 was_carats=3.0000 reason=copied from the wrong packet
  """

fn stone_replies() -> List<Text> {
  ["POLL", "REVIEW", "ACCOUNT"].map(request => send("reader", "{request} GB-001"))
}

// Takes the held GB-001 through a relabeling and a crash, to its release.
pub fn relabel_and_release() {
  while_held = stone_replies()
  log_in("mpho")
  expect send("mpho", relabel_to_match) == "OK status=reconciled"
  expect stone_replies() == while_held.map(reply => reply.replace("=held ", "=reconciled "))
  report = send("reader", "REPORT GB-001")
  expect without_times(report)
    == "OK lines=9 status=reconciled parcel=GB-001 sorted=4\n{relabeled_report}"

  kill()
  for name in ["neo", "reader"] { scenarios.close(name) }
  start([])
  log_in("neo")
  expect_refusals("neo", [(relabel_to_match, "label"), ("RELABEL GB-001 5 3 back again", "label")])
  expect send("reader", "REPORT GB-001") == report
  expect send("neo", "RELEASE GB-001") == "OK status=released"
  lines = listed("REPORT GB-001")
  expect report.ends_with(lines[..9].join("\n"))
  expect lines[9..].map(without_times) == ["released at=TIME"]
}

test "a parcel is relabeled once, and its first figures outlast a crash and the release" {
  with_held_parcel(relabel_and_release)
}

test "the tolerance and the difference to sign for follow the new label" {
  with_sorted("GB-002 standard 400 24 inside=4,2.4 seed=228", () => {
    expect listed("REPORT GB-002").has("difference stones=-396 carats=-21.5989 tolerance=0.0500")
    expect send("neo", "RELABEL GB-002 4 2.42 stuck key") == "OK status=held"
    expect_refusals("neo", [
      ("RELEASE GB-002", "locked"),
      ("SIGN GB-002 -396 -21.5989 short", "mismatch"),
    ])
    expect send("neo", "SIGN GB-002 0 -0.0189 a little light") == "OK status=signed"
    expect send("neo", "RELEASE GB-002") == "OK status=released"
    expect listed("REPORT GB-002")[5..].map(without_times).join("\n") == """
      label stones=4 carats=2.4200
      difference stones=0 carats=-0.0189 tolerance=0.0140
      run boundaries=standard remeasured=1 doubles=1 unsettled=0
      relabeled by=neo at=TIME was_stones=400 was_carats=24.0000 reason=stuck key
      signed by=neo at=TIME stones=0 carats=-0.0189 reason=a little light
      released at=TIME
      """
  })
}

test "a reconciled parcel is held if its new label differs from the trays" {
  with_sorted("GB-003 standard 4 2.4 seed=228", () => {
    expect send("neo", "STATUS").starts_with("OK status=reconciled ")
    expect send("neo", "RELABEL GB-003 5 2.4 the packet says five") == "OK status=held"
    expect listed("REPORT GB-003").has("difference stones=-1 carats=0.0011 tolerance=0.0140")
    expect_refusals("neo", [("RELEASE GB-003", "locked")])
  })
}

test "a parcel that's relabeled while it's sorted goes on to the same stones" {
  with_machine(() => {
    log_in("neo")
    expect send("neo", "OPEN GB-004 standard 4 2.4 seed=228") == "OK seed=228"
    expect send("neo", "RELABEL GB-004 4 2.4151 two digits left off") == "OK status=sorting"
    wait(20s)
    expect send("neo", "POLL GB-004") == stones_of_seed_228.replace("P1", "GB-004")
    expect listed("REPORT GB-004").has("difference stones=0 carats=-0.0140 tolerance=0.0140")
  })
}

test "a released parcel can't be relabeled, and nor is the one inside in its place" {
  with_released_parcel(() => {
    sort("P2 {one_short}")
    reports = (listed("REPORT GB-001"), listed("REPORT P2"))
    expect_refusals("sorter", [(relabel_to_match, "denied")])
    expect_refusals("neo", [("RELABEL GB-001 5 3 slip", "label"), (relabel_to_match, "released")])
    expect (listed("REPORT GB-001"), listed("REPORT P2")) == reports

    expect send("neo", "RELABEL P2 4 2.4 slip") == "OK status=reconciled"
    expect send("neo", "RELEASE P2") == "OK status=released"
    expect_refusals("neo", [("RELABEL P2 5 3 back again", "label")])
  })
}

// ## Earlier signatures

test "a parcel that was signed for by mistake can reconcile, and its signature stays on record" {
  with_held_parcel(() => {
    expect send("neo", sign_for_shortage) == "OK status=signed"
    signature = listed("REPORT GB-001")[8]
    expect_refusals("neo", [("RELABEL GB-001 5 3 slip", "label")])
    expect send("neo", "RELABEL GB-001 4 2.4 nothing was lost") == "OK status=reconciled"
    expect_refusals("neo", [(sign_for_shortage, "cleared")])
    expect send("neo", "RELEASE GB-001") == "OK status=released"

    report = listed("REPORT GB-001")
    expect report[9] == "was_{signature}"
    expect report[8..].map(without_times).join("\n") == """
      relabeled by=neo at=TIME was_stones=5 was_carats=3.0000 reason=nothing was lost
      was_signed by=neo at=TIME stones=-1 carats=-0.5989 reason=one stone short, seal was intact
      released at=TIME
      """
  })
}

test "a signature for the first label doesn't cover a difference from the new one" {
  with_held_parcel(() => {
    log_in("mpho")
    expect send("neo", sign_for_shortage) == "OK status=signed"
    signature = listed("REPORT GB-001")[8]
    expect send("neo", "RELABEL GB-001 6 3.6 the packet says six") == "OK status=held"
    expect_refusals("neo", [("RELEASE GB-001", "locked"), (sign_for_shortage, "mismatch")])
    expect send("mpho", "SIGN GB-001 -2 -1.1989 two short") == "OK status=signed"
    expect_refusals("neo", [("SIGN GB-001 -2 -1.1989 two short", "cleared")])
    expect send("neo", "RELEASE GB-001") == "OK status=released"

    power_loss()
    start([])
    scenarios.close("reader")
    report = listed("REPORT GB-001")
    expect report[9] == "was_{signature}"
    expect report[8..].map(without_times).join("\n") == """
      relabeled by=neo at=TIME was_stones=5 was_carats=3.0000 reason=the packet says six
      was_signed by=neo at=TIME stones=-1 carats=-0.5989 reason=one stone short, seal was intact
      signed by=mpho at=TIME stones=-2 carats=-1.1989 reason=two short
      released at=TIME
      """
  })
}

// How the short parcel's report ends if it's signed for, relabeled to match its trays and released.
pub const end_after_needless_signature = """
  difference stones=0 carats=0.0011 tolerance=0.0140
  run boundaries=standard remeasured=1 doubles=1 unsettled=0
  relabeled by=neo at=TIME was_stones=5 was_carats=3.0000 reason=slip
  was_signed by=neo at=TIME stones=-1 carats=-0.5989 reason=one short
  released at=TIME
  """

test "a signature from before a relabeling doesn't read like a loss" {
  with_held_parcel(() => {
    for request in [
      "SIGN GB-001 -1 -0.5989 one short",
      "RELABEL GB-001 4 2.4 slip",
      "RELEASE GB-001",
    ] {
      expect send("neo", request).starts_with("OK ")
    }

    expect listed("REPORT GB-001")[6..].map(without_times).join("\n")
      == end_after_needless_signature
  })
}

test "a parcel that's held again after a relabeling has no signed line until it's signed for" {
  with_held_parcel(() => {
    expect send("neo", "SIGN GB-001 -1 -0.5989 one short") == "OK status=signed"
    expect send("neo", "RELABEL GB-001 6 3.6 six") == "OK status=held"
    expect not listed("REPORT GB-001").any(line => line.starts_with("signed"))
    expect send("neo", "SIGN GB-001 -2 -1.1989 two short") == "OK status=signed"
    expect listed("REPORT GB-001")[8..].map(without_times).join("\n") == """
      relabeled by=neo at=TIME was_stones=5 was_carats=3.0000 reason=six
      was_signed by=neo at=TIME stones=-1 carats=-0.5989 reason=one short
      signed by=neo at=TIME stones=-2 carats=-1.1989 reason=two short
      """
  })
}

// The first of these matches the trays, and the others don't.
const labels: List<Text> = ["4 2.4", "5 3", "6 3.6", "4 2.5"]

type Label = Int where 0 <= it < labels.size
type Step = sign | relabel(Label) | release
type Steps = List<Step> where it.size <= 6

test "a report keeps every signature, and has a signed line just for the difference that it shows" (
  typed: Label,
  steps: Steps,
) {
  with_sorted("P standard {labels[typed]} inside=4,2.4 seed=228", () => {
    var accepted = List<Text>(), report = listed("REPORT P")
    for at, step in steps {
      (stones, carats) = (field(report[6], "stones"), field(report[6], "carats"))
      reply = send("neo", match step {
        :sign => "SIGN P {stones} {carats} step {at}"
        :relabel(label) => "RELABEL P {labels[label]} slip"
        :release => "RELEASE P"
      })

      if reply == "OK status=signed" {
        accepted.push("by=neo at=TIME stones={stones} carats={carats} reason=step {at}")
      }

      report = listed("REPORT P").map(without_times)
      shown = "stones={field(report[6], "stones")} carats={field(report[6], "carats")}"
      expect report.count(line => line.starts_with("signed ")) <= 1
      expect report.filter(line => line.cut(' ').0 is "signed" | "was_signed") == accepted.map(
        signature => "{if signature.contains(" {shown} ") { "signed" } else { "was_signed" }} {signature}"
      )
    }
  })
}

// ## Races and faults

test "when two supervisors relabel at once during sorting, just one relabeling is made" {
  with_machine(() => {
    names: List<Text> = ["neo", "mpho"]
    for name in names { log_in(name) }
    expect send("sorter", "OPEN P1 {one_short}") == "OK seed=228"
    wait(2s)
    replies = simulate(only: [], () => {
      tasks.map_index(2, at => send(names[at], "RELABEL P1 4 2.400{at} slip"))
    })

    winner = replies.find("OK status=sorting") else panic("one of them should relabel it")
    expect replies[1 - winner].starts_with("ERR label ")
    wait(20s)
    expect send("reader", "POLL P1") == stones_of_seed_228
    report = listed("REPORT P1").map(without_times)
    expect report[5] == "label stones=4 carats=2.400{winner}"
    expect report[8..]
      == ["relabeled by={names[winner]} at=TIME was_stones=5 was_carats=3.0000 reason=slip"]
  })
}

test "when a relabeling races a release, the parcel is either held or leaves as it was" {
  with_sorted("P1 standard 4 2.4 seed=228", () => {
    requests: List<(Text, Text)> = [("neo", "RELABEL P1 5 2.4 slip"), ("sorter", "RELEASE P1")]
    replies =
      simulate(only: [], () => tasks.map(requests, ((caller, request)) => send(caller, request)))

    report = send("reader", "REPORT P1")
    if replies[0] == "OK status=held" {
      expect replies[1].starts_with("ERR locked ") and report.contains(" status=held ")
    } else {
      expect replies[0].starts_with("ERR released ") and replies[1] == "OK status=released"
      expect report.contains("\nlabel stones=4 ") and not report.contains("\nrelabeled ")
    }
  })
}

test "whatever fails, an answered relabeling stays, and one that's sent again isn't made twice" {
  set_time_limit(120s)
  with_held_parcel(() => {
    log_in("mpho")
    reply = simulate(() => send("mpho", relabel_to_match))

    // A request that got no reply may still be on its way to the disk.
    wait(10s)
    expect send("retry", "LOGIN {mpho_token}") == "OK supervisor=mpho"
    retry = send("retry", relabel_to_match)
    expect retry.starts_with("ERR label ") or (retry == "OK status=reconciled" and reply != retry)
    expect listed("REPORT GB-001").map(without_times).join("\n") == relabeled_report
  })
}
