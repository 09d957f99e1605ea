// Grading a review tray by hand, and closing the parcel's account.
import tasks
import server/scenarios { kill, start, wait }
import ../main { with_server }
import ./client { expect_refusals, field, listed, log_in, neo_token, send, sort, without_times }
import ./setups {
  sign_for_shortage, with_empty_parcel, with_held_parcel, with_large_parcel, with_released_parcel,
}

with scenarios

const stone_3 = "stone 3 tray=review carats=0.6014+-0.0005 color=397+-3 passes=2"

// Every stone of 0.02 ct goes to review.
const load_fine = "LOAD fine light:0-0.02:0-1000 heavy:0.02-100:0-1000"

// All four of M's stones are in review, at 0.02 ct each.
fn release_fine_parcel() {
  expect send("neo", load_fine) == "OK grades=2"
  sort("M fine 4 0.08 seed=1")
  expect send("neo", "RELEASE M") == "OK status=released"
}

// ## Review stones and their possible grades

test "a parcel's review stones are listed with their possible grades, even while it's inside" {
  with_held_parcel(() => {
    expect send("sorter", "REVIEW GB-001") == """
      OK lines=1 status=held parcel=GB-001 sorted=4
      {stone_3} could=white,tinted
      """
    expect listed("REVIEW GB-001 2").size == 1 and listed("REVIEW GB-001 3") == []
    expect send("sorter", "REVIEW nope").starts_with("ERR missing ")
  })
}

test "a review lists just the review stones of its own parcel" {
  with_large_parcel(() => {
    polled = listed("POLL P1") + listed("POLL P1 500")
    expect listed("REVIEW P1").map(line => "{line.cut_text(" could=").0}")
      == polled.filter(line => field(line, "tray") == "review")
    expect listed("REVIEW P0") == [] and listed("REVIEW P10 -1") == []
  })
}

test "a review stops at 500 stones" {
  with_released_parcel(() => {
    expect send("neo", load_fine) == "OK grades=2"
    sort("BIG fine 1200 24 seed=1")
    for (after, first, count) in [
      ("", 1, 500),
      ("1000", 1_001, 200),
      ("1200", 0, 0),
      ("-9223372036854775808", 1, 500),
      ("9223372036854775807", 0, 0),
    ] {
      numbers = listed("REVIEW BIG {after}").map(line => line.words().get(1)?.to_int() else 0)
      expect numbers == List.filled_by(count, at => first + at)
    }
  })
}

// Stone 3 just reaches e, c and b, and just misses d and a.
const load_edge = "LOAD edge e:0.6019-100:0-1000 d:0-0.6019:401-1000 c:0-0.6019:400-401"
  + " b:0-0.6019:394-400 a:0-0.6019:0-394"

fn grade_edge_parcel() {
  expect send("neo", load_edge) == "OK grades=5"
  sort("a1 edge 4 2.4 seed=228")
  expect send("neo", "RELEASE a1") == "OK status=released"
  expect listed("REVIEW a1") == ["{stone_3} could=e,c,b"]
  expect_refusals("neo", [
    ("ASSIGN a1 a 3", "outside"),
    ("ASSIGN a1 d 3", "outside"),
    ("ASSIGN a1 white 3", "missing"),
  ])
  expect send("neo", "ASSIGN a1 e 3") == "OK pending=0"
  expect send("neo", "REGRADE a1 c 3 wrong key") == "OK pending=0"
}

test "the ends of a stone's uncertainty count toward its possible grades" {
  with_released_parcel(grade_edge_parcel)
}

// ## Assigning

test "nothing is graded by hand until its parcel is released" {
  with_held_parcel(() => {
    too_early: List<(Str, Str)> = [
      ("ASSIGN GB-001 white 3", "inside"),
      ("ASSIGN GB-001 nope 9", "inside"),
      ("REGRADE GB-001 white 3 early", "inside"),
      ("CLOSE GB-001", "inside"),
    ]
    expect_refusals("neo", too_early)
    expect send("neo", sign_for_shortage) == "OK status=signed"
    expect_refusals("neo", too_early)
    expect send("sorter", "UNCLOSED") == "OK lines=0"
    expect send("neo", "RELEASE GB-001") == "OK status=released"
    expect send("sorter", "UNCLOSED") == "OK lines=1\nparcel GB-001 pending=1"
  })
}

const ungraded_account = """
  grade small stones=1 carats=0.4266 hand=0
  grade white stones=0 carats=0.0000 hand=0
  grade tinted stones=2 carats=1.3731 hand=0
  pending stones=1 carats=0.6014
  total stones=4 carats=2.4011
  """

// GB-001 has just been released.
fn try_faulty_requests() {
  expect_refusals("sorter", [
    ("ASSIGN GB-001 white 3 3", "invalid"),
    ("ASSIGN GB-001 white 3", "denied"),
    ("ASSIGN nope white 3", "denied"),
    ("REGRADE nope white 3 second look", "denied"),
    ("CLOSE nope", "denied"),
  ])
  expect_refusals("neo", [
    ("ASSIGN nope white 3", "missing"),
    ("ASSIGN GB-001 review 3", "missing"),
    ("ASSIGN GB-001 nope 1", "missing"),
    ("ASSIGN GB-001 white", "usage"),
    ("ASSIGN GB-001 white 3 3", "invalid"),
    ("ASSIGN GB-001 white 0", "stone"),
    ("ASSIGN GB-001 white 5", "stone"),
    ("REGRADE nope white 3 second look", "missing"),
    ("REGRADE GB-001 review 1 second look", "missing"),
    ("REGRADE GB-001 white 1 second look", "stone"),
    ("REGRADE GB-001 white 3 second look", "pending"),
    ("REGRADE GB-001 small 3 second look", "pending"),
    ("CLOSE nope", "missing"),
    ("CLOSE GB-001", "pending"),
  ])
  expect send("neo", "ASSIGN GB-001 white 3 1") == "ERR stone the review tray has no stone 1"
  expect send("neo", "ASSIGN GB-001 small 3 1") == "ERR outside stone 3 could only be white,tinted"
  expect listed("REVIEW GB-001") == ["{stone_3} could=white,tinted"]
  expect send("neo", "ACCOUNT GB-001")
    == "OK lines=5 status=released parcel=GB-001 sorted=4\n{ungraded_account}"
}

test "a faulty request to grade or close gets the first refusal that applies, and changes nothing" {
  with_released_parcel(try_faulty_requests)
}

fn assign_stone_3() {
  expect send("neo", "ASSIGN GB-001 white 3") == "OK pending=0"
  expect send("neo", "ASSIGN GB-001 white 3") == "ERR graded stone 3 is already in white"
  expect_refusals("neo", [("ASSIGN GB-001 small 3", "graded")])
  expect listed("ACCOUNT GB-001").has("grade white stones=1 carats=0.6014 hand=1")
  expect listed("REVIEW GB-001").map(without_times)
    == ["{stone_3} could=white,tinted grade=white by=neo at=TIME"]
}

test "a stone is assigned once, in the supervisor's name" { with_released_parcel(assign_stone_3) }

fn assign_three_of_m() {
  expect send("neo", "ASSIGN M heavy 4 1") == "OK pending=2"
  expect send("neo", "ASSIGN M light 2 4") == "ERR graded stone 4 is already in heavy"
  expect send("neo", "ASSIGN M light 2") == "OK pending=1"
}

test "stones are assigned all together or not at all, while another parcel is inside" {
  with_released_parcel(() => {
    release_fine_parcel()
    sort("BIG fine 1200 24 seed=1")
    assign_three_of_m()
    expect send("neo", "ACCOUNT M") == """
      OK lines=4 status=released parcel=M sorted=4
      grade light stones=1 carats=0.0200 hand=1
      grade heavy stones=2 carats=0.0400 hand=2
      pending stones=1 carats=0.0200
      total stones=4 carats=0.0800
      """
  })
}

// ## Regrading

pub const regraded_stone_3 = "{stone_3} could=white,tinted grade=tinted by=mpho at=TIME"
  + " was=white was_by=neo was_at=TIME reason=yellow under the lamp"

pub const regraded_account = """
  grade small stones=1 carats=0.4266 hand=0
  grade white stones=0 carats=0.0000 hand=0
  grade tinted stones=3 carats=1.9745 hand=1
  pending stones=0 carats=0.0000
  total stones=4 carats=2.4011
  """

fn regrade_stone_3() {
  log_in("mpho")
  expect_refusals("mpho", [
    ("REGRADE GB-001 white 3 agreed", "graded"),
    ("REGRADE GB-001 small 3 light", "outside"),
    ("REGRADE GB-001 tinted 3 ...", "invalid"),
  ])
  expect send("mpho", "REGRADE GB-001 tinted 3 yellow under the lamp") == "OK pending=0"
  expect_refusals("neo", [
    ("REGRADE GB-001 white 3 I disagree", "graded"),
    ("REGRADE GB-001 small 3 I disagree", "graded"),
  ])
  expect send("neo", "ASSIGN GB-001 white 3") == "ERR graded stone 3 is already in tinted"
  expect listed("REVIEW GB-001").map(without_times) == [regraded_stone_3]
  expect listed("ACCOUNT GB-001").join("\n") == regraded_account
}

test "a stone is regraded once, and both decisions stay on record with their own times" {
  with_released_parcel(() => {
    assign_stone_3()
    assigned_at = field(listed("REVIEW GB-001")[0], "at")
    regrade_stone_3()
    line = listed("REVIEW GB-001")[0]
    expect field(line, "was_at") == assigned_at and field(line, "at") > assigned_at
  })
}

// ## Accounts

test "a parcel has an account while it's still inside" {
  with_held_parcel(() => {
    expect send("sorter", "ACCOUNT GB-001")
      == "OK lines=5 status=held parcel=GB-001 sorted=4\n{ungraded_account}"
    expect_refusals("sorter", [("ACCOUNT nope", "missing"), ("ACCOUNT", "usage")])
  })
}

// The replies that neither grading nor closing may change.
fn sorting_replies() -> List<Text> {
  ["POLL GB-001", "REPORT GB-001", "STATUS"].map(request => send("reader", request))
}

// Takes GB-001 from its release to a closed account, and then through a crash.
pub fn finish_account() {
  at_release = sorting_replies()
  try_faulty_requests()
  assign_stone_3()
  regrade_stone_3()
  expect send("neo", "CLOSE GB-001") == "OK account=closed"
  review = send("reader", "REVIEW GB-001")

  kill()
  for name in ["neo", "reader"] { scenarios.close(name) }
  start([])
  log_in("neo")
  expect_refusals("neo", [
    ("CLOSE GB-001", "closed"),
    ("ASSIGN GB-001 white 3", "closed"),
    ("ASSIGN GB-001 nope 9", "closed"),
    ("REGRADE GB-001 white 3 late", "closed"),
  ])
  expect send("reader", "REVIEW GB-001") == review
  expect send("reader", "UNCLOSED") == "OK lines=0"
  expect sorting_replies() == at_release
  expect without_times(send("reader", "ACCOUNT GB-001")) == """
    OK lines=6 status=released parcel=GB-001 sorted=4
    {regraded_account}
    closed by=neo at=TIME
    """
}

test "a closed account survives a crash, and is final" { with_released_parcel(finish_account) }

test "a parcel with no review stones is open until it's closed" {
  with_empty_parcel(() => {
    expect send("neo", "SIGN P -1 -1 seal broken") == "OK status=signed"
    expect_refusals("neo", [("CLOSE P", "inside")])
    expect send("neo", "RELEASE P") == "OK status=released"
    expect listed("ACCOUNT P").last() == "total stones=0 carats=0.0000"
    expect_refusals("sorter", [("CLOSE P", "denied")])
    expect send("neo", "CLOSE P") == "OK account=closed"
    expect listed("ACCOUNT P").map(without_times).last() == "closed by=neo at=TIME"
  })
}

fn numbers_up_to(last: Int) -> Text { List.filled_by(last, at => "{at + 1}").join(" ") }

test "unclosed parcels are listed in byte order, after any name" {
  with_released_parcel(() => {
    assign_stone_3()
    expect send("neo", "CLOSE GB-001") == "OK account=closed"
    grade_edge_parcel()
    release_fine_parcel()
    sort("BIG fine 1200 24 seed=1")
    assign_three_of_m()
    expect send("neo", "RELEASE BIG") == "OK status=released"
    expect_refusals("neo", [("ASSIGN BIG light {numbers_up_to(501)}", "invalid")])
    expect send("neo", "ASSIGN BIG light {numbers_up_to(500)}") == "OK pending=700"

    unclosed = listed("UNCLOSED")
    expect unclosed == ["parcel BIG pending=700", "parcel M pending=1", "parcel a1 pending=0"]
    for after in ["BIG", "C"] { expect listed("UNCLOSED {after}") == unclosed[1..] }
    expect listed("UNCLOSED B") == unclosed and listed("UNCLOSED a1") == []
    expect_refusals("sorter", [("UNCLOSED a!", "invalid"), ("UNCLOSED a b", "usage")])
  })
}

test "closed accounts take no room among the 500 parcels that are listed" {
  with_server(() => {
    log_in("neo")
    expect send("neo", load_fine) == "OK grades=2"
    ids = List.filled_by(503, at => "P{at}").sorted()
    for id in ids {
      _ = send("neo", "OPEN {id} fine 1 1 inside=0,0\nSIGN {id} -1 -1 empty\nRELEASE {id}")
    }

    for id in ids[1..3] { expect send("neo", "CLOSE {id}") == "OK account=closed" }

    lines = ids.filter(id => not ids[1..3].has(id)).map(id => "parcel {id} pending=0")
    expect listed("UNCLOSED") == lines[..500]
    expect listed("UNCLOSED {ids[501]}") == lines[500..]
  })
}

// ## Races and faults

test "when two supervisors grade and close at once, each decision is made once" {
  with_released_parcel(() => {
    release_fine_parcel()
    log_in("mpho")

    // Each is a supervisor, the grade that they choose, and the order of their stones.
    plans: List<(Text, Text, Text)> = [("neo", "light", "1 2 3 4"), ("mpho", "heavy", "4 3 2 1")]
    replies = simulate(only: [], () => {
      tasks.map(plans, ((name, grade, stones)) => {
        ["ASSIGN M {grade} {stones}", "REGRADE M {grade} 1 mine", "CLOSE M"].map(
          request => send(name, request)
        )
      })
    })

    first = replies.find_where(reply => reply[0] == "OK pending=0")
      else panic("one of them should assign")
    closer = replies.find_where(reply => reply[2] == "OK account=closed")
      else panic("one of them should close")
    expect replies[1 - first][0].starts_with("ERR graded ")
      and replies[first][1].starts_with("ERR ")
    expect replies[1 - closer][2].starts_with("ERR closed ")

    // The other's regrading counts unless it came after the closing.
    kept = if replies[1 - first][1].starts_with("ERR closed ") { 4 } else { 3 }
    account = listed("ACCOUNT M")
    expect field(account[first], "hand") == "{kept}"
      and field(account[1 - first], "hand") == "{4 - kept}"
    expect field(account[4], "by") == plans[closer].0
  })
}

test "whatever fails, an answered decision stays, and one that's sent again isn't made twice" {
  set_time_limit(120s)
  with_released_parcel(() => {
    release_fine_parcel()
    requests: List<Text> = ["ASSIGN M light 1 2 3 4", "REGRADE M heavy 2 second look", "CLOSE M"]
    replies = simulate(() => requests.map(request => send("neo", request)))

    // A request that got no reply may still be on its way to the disk.
    wait(10s)
    expect listed("REVIEW M").count(line => line.contains(" grade=")) is 0 | 4
    expect send("retry", "LOGIN {neo_token}") == "OK supervisor=neo"
    for at, request in requests {
      retry = send("retry", request)
      expect retry.starts_with("ERR graded ")
        or retry.starts_with("ERR closed ")
        or (retry.starts_with("OK ") and not replies[at].starts_with("OK "))
    }

    expect without_times(send("reader", "ACCOUNT M")) == """
      OK lines=5 status=released parcel=M sorted=4
      grade light stones=3 carats=0.0600 hand=3
      grade heavy stones=1 carats=0.0200 hand=1
      pending stones=0 carats=0.0000
      total stones=4 carats=0.0800
      closed by=neo at=TIME
      """
  })
}
