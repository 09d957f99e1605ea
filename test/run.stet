// Runs the largest parcel through the built server, with the most grades and many callers, and
// kills the server partway through. Then grades as large a parcel wholly by hand. Tests of
// behavior, races and faults are in src/scenes/.
//
// This starts in an empty folder, with the program's path in PROGRAM and a free port in PORT.
import exec
import net
import settings
import tasks
import server/listener

const stones = 100_000
const token = "only-for-this-test-0123456789"

type Carats = Decimal(4)

fn main() {
  port = settings.port("PORT") else panic("PORT isn't set")
  first_run = start_server(port)
  open_parcel(port)
  wait_until_sorted(port, 1_000)
  _ = exec.stop(first_run, :kill, 10s)

  second_run = start_server(port)
  wait_until_sorted(port, stones - 1)
  sign_and_release(port, polled_weight(port))
  grade_by_hand(port)
  if exec.stop(second_run, :term, 10s) is not :exited(0) { panic("the server didn't stop cleanly") }
}

fn start_server(port: net.Port) -> exec.Child {
  program = Env.get("PROGRAM") else panic("PROGRAM isn't set")
  command = exec.any_program(program, ["--listen", "127.0.0.1:{port}", "--pace", "0s"])
  options = exec.Start {
    output: :pipe,
    error: :inherit,
    env: [exec.Variable { name: "SUPERVISORS", value: "neo:{token}" }],
  }

  :started(server) = exec.start(command, options) else panic("the server didn't start")
  if Exec.stream(server, :output)?.next() is none { panic("the server didn't start") }
  server
}

// Sends the requests on a new connection, and returns the lines of the last one's reply.
fn ask(port: net.Port, requests: [Str]) -> List<Text> {
  socket = net.connect("127.0.0.1", port)
  var connection = listener.wrap_outgoing(socket.id(), 60s), lines = List<Text>()
  for request in requests {
    connection.send("{request}\n")
    lines = [connection.read_line(1_000).utf8_lossy()]
    more = if lines[0].starts_with("OK lines=") { number(lines[0], "lines") } else { 0 }
    for _ in 0..more { lines.push(connection.read_line(1_000).utf8_lossy()) }
  }

  lines
}

fn field(line: Str, name: Str) -> Text {
  rest = line.cut_text(" {name}=").1 else panic("there's no {name} in {line}")
  rest.cut(' ').0.cut('+').0
}

fn number(line: Str, name: Str) -> Int { field(line, name).to_int() else panic("not a number") }

fn expect_reply(port: net.Port, requests: [Str], expected: Str) {
  reply = ask(port, requests)[0]
  if reply != expected { panic("expected {expected}, but got {reply}") }
}

// Fifty sorters try to open a parcel that's one stone short.
fn open_parcel(port: net.Port) {
  grades = List.filled_by(64, at => {
    (row, column) = (at / 8, at % 8)
    heaviest = if row == 7 { 100 } else { row + 1 }
    "{at.zero_pad(32)}:{row}.0000-{heaviest}.0000:{column * 125}-{column * 125 + 125}"
  })

  expect_reply(port, ["LOAD grid {grades.join(" ")}"], "OK grades=64")

  open = "OPEN P1 grid {stones} 400000 inside={stones - 1},399996 seed=1"
  replies = tasks.map_index(50, _ => ask(port, [open])[0])
  if replies.count(reply => reply.starts_with("ERR busy ")) != 49 { panic("not just one got in") }
}

fn wait_until_sorted(port: net.Port, count: Int) {
  while number(ask(port, ["STATUS"])[0], "sorted") < count { _ = tasks.sleep(100ms) }
}

// Checks that each stone is listed once and in order, and adds up their weights.
fn polled_weight(port: net.Port) -> Carats {
  var seen = 0, total: Carats = 0
  while seen < stones - 1 {
    page = ask(port, ["POLL P1 {seen}"])
    if page.size - 1 != min(500, stones - 1 - seen) {
      panic("{page.size - 1} stones follow {seen}")
    }

    for line in page[1..] {
      seen += 1
      if not line.starts_with("stone {seen} ") { panic("stone {seen} is out of place") }
      total += Carats.read(field(line, "carats")) else panic("not a weight")
    }
  }

  total
}

fn sign_and_release(port: net.Port, weight: Carats) {
  if (weight - 399_996).abs() > 0.2 { panic("the balance drifted, to {weight}") }

  shortage = weight - 400_000
  expect_reply(
    port,
    ["RELEASE P1"],
    "ERR locked the trays differ from the label by stones=-1 carats={shortage}",
  )
  expect_reply(port, ["LOGIN {token}", "SIGN P1 -1 {shortage} one short"], "OK status=signed")
  expect_reply(port, ["RELEASE P1"], "OK status=released")
}

// Returns the reply to a supervisor's request, which has to be accepted within a second.
fn ask_in_time(port: net.Port, request: Str) -> List<Text> {
  began = Clock.monotonic()
  reply = ask(port, ["LOGIN {token}", request])
  took = Clock.monotonic() - began
  if took > 1s or not reply[0].starts_with("OK ") {
    panic("{request.first_bytes(60)} got {reply[0]} after {took}")
  }

  reply
}

// Every stone weighs 0.02 ct, which is where `light` meets the 63 other grades. The label is
// mistyped, so the parcel has to be relabeled.
fn release_review_parcel(port: net.Port) {
  heavy = List.filled_by(63, at => {
    "{at.zero_pad(32)}:0.02-100:{at * 1_000 / 63}-{(at + 1) * 1_000 / 63}"
  })

  expect_reply(port, ["LOAD fine light:0-0.02:0-1000 {heavy.join(" ")}"], "OK grades=64")
  expect_reply(port, ["OPEN P2 fine 1 1 inside={stones},2000 seed=1"], "OK seed=1")
  wait_until_sorted(port, stones)
  _ = ask_in_time(port, "RELABEL P2 {stones} 2000 {"x".repeat(500)}")
  expect_reply(port, ["RELEASE P2"], "OK status=released")
}

// The next parcel is being sorted meanwhile.
fn grade_by_hand(port: net.Port) {
  release_review_parcel(port)
  expect_reply(port, ["OPEN P3 grid {stones} 400000 seed=1"], "OK seed=1")
  for done in 0..stones by 500 {
    if ask_in_time(port, "UNCLOSED P1").last() != "parcel P2 pending={stones - done}" {
      panic("the wrong number is pending after {done} stones")
    }

    numbers = ask_in_time(port, "REVIEW P2 {done}")[1..].map(line => "{line.words().list()[1]}")
    _ = ask_in_time(port, "ASSIGN P2 light {numbers.join(" ")}")
  }

  possible = field(ask_in_time(port, "REVIEW P2")[1], "could")
  _ = ask_in_time(port, "REGRADE P2 {possible.split(',').list()[1]} 1 {"x".repeat(500)}")
  _ = ask_in_time(port, "CLOSE P2")
  check_closed_account(ask_in_time(port, "ACCOUNT P2")[1..])
}

fn check_closed_account(lines: [Text]) {
  if number(lines[0], "hand") != stones - 1 { panic("the regrading isn't in the account") }
  var count = 0, weight: Carats = 0
  for line in lines[..64] {
    count += number(line, "stones")
    weight += Carats.read(field(line, "carats")) else panic("not a weight")
  }

  if lines[64] != "pending stones=0 carats=0.0000"
      or lines[65] != "total stones={count} carats={weight}" {
    panic("the account doesn't add up")
  }
}
