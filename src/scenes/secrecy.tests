// Nothing gives a supervisor's token away.
import json
import server/scenarios { checkpoint, start }
import ../main { with_server }
import ./client { log_in, mpho_token, neo_token, send }
import ./logins { token_marks }
import ./setups {
  load_standard, one_short, sign_for_shortage, with_held_parcel, with_released_parcel,
}

with scenarios

// Takes a parcel through the machine while neo has this token, and returns all that anyone is sent.
// An outsider tries each request at each stage, and so does neo, who also mistypes some logins.
fn replies_with_token(token: Str, folder: Str) -> List<Text> {
  since = checkpoint()
  start(["SUPERVISORS=neo:{token}", "--listen", "127.0.0.1:8090", "--pace", "0s", "--data", folder])
  steps: List<Text> = [
    "LOGIN {token}x",
    "LOGIN {token} please",
    "login {token}",
    token,
    "LOGIN {token}",
    load_standard,
    "OPEN GB-001 {one_short}",
    sign_for_shortage,
    "RELABEL GB-001 4 2.4 slip",
    "RELEASE GB-001",
    "ASSIGN GB-001 white 3",
    "REGRADE GB-001 tinted 3 second look",
    "CLOSE GB-001",
  ]
  probes: List<Text> = [
    "STATUS",
    "GRADES standard",
    "POLL GB-001",
    "REPORT GB-001",
    "REVIEW GB-001",
    "ACCOUNT GB-001",
    "UNCLOSED",
    "CLOSE GB-001",
    sign_for_shortage,
    "RELABEL GB-001 4 2.4 slip",
    "RELEASE P2",
    "OPEN P2 other 5 3",
    "LOAD other",
    "LOGIN",
    "LOGIN neo",
    "LOGIN first-0123456789abcde",
    "LOGIN first-0123456789abcdeX",
  ]

  var replies = List<Text>()
  for step in steps {
    replies.push(send("neo-{folder}", step))
    for probe in probes { replies.push(send("outsider-{folder}", probe)) }
  }

  expect since.places_reached(token) == []
  expect scenarios.count_files_containing(token) == 0
  expect scenarios.count_files_containing("seal was intact") > 0

  // The runs come one after another, so their times differ.
  replies.map(
    reply => reply.split(' ').filter(word => word.cut('=').0 is not "at" | "was_at").join(" ")
  )
}

test "no reply depends on a supervisor's token, and it's neither logged nor saved" {
  with_server(() => {
    first = replies_with_token("first-0123456789abcdef", "first")
    expect first.has("OK supervisor=neo") and first.has("OK status=released")
    expect first.has("OK account=closed")
    expect first == replies_with_token("another-and-longer-fedcba9876543210", "second")
  })
}

// ## Tokens in reasons

const token_in_reason = "ERR invalid a reason can't contain a supervisor's token"

test "a reason with a supervisor's token in it is refused, straight after denied" {
  with_held_parcel(() => {
    report = send("reader", "REPORT GB-001")
    for request in [
      "SIGN GB-001 -1 -0.5989 one shortLOGIN {neo_token}",
      "RELABEL GB-001 4 2.4 ask ({mpho_token})",
      "SIGN nope 0 0 {neo_token}",
      "RELABEL nope 4 2.4 {neo_token}",
      "REGRADE nope white 3 {mpho_token}",
    ] {
      expect send("neo", request) == token_in_reason
      expect send("sorter", request) == "ERR denied only a supervisor who has logged in may do that"
    }

    expect send("reader", "REPORT GB-001") == report
    expect send("neo", "SIGN GB-001 -1 -0.5989 seal 0123456789abcdef0123456789abcdef intact")
      == "OK status=signed"
    expect send("neo", "RELEASE GB-001") == "OK status=released"
    expect send("neo", "ASSIGN GB-001 white 3") == "OK pending=0"
    expect send("neo", "REGRADE GB-001 tinted 3 {neo_token}") == token_in_reason
    expect send("neo", "REGRADE GB-001 tinted 3 yellow") == "OK pending=0"
  })
}

test "a token in a reason is refused ahead of a closed account" {
  with_released_parcel(() => {
    expect send("neo", "ASSIGN GB-001 white 3") == "OK pending=0"
    expect send("neo", "CLOSE GB-001") == "OK account=closed"
    expect send("neo", "REGRADE GB-001 tinted 3 {neo_token}") == token_in_reason
    expect send("neo", "REGRADE GB-001 tinted 3 late") == "ERR closed the parcel's account is final"
  })
}

// These are inside a token. A reason loses tabs and runs of spaces, so it may not have the token
// as it was typed, but would still give it away.
const token_middles: List<Text> = token_marks + ["  ", "\u{a0}"]

// These are on either side of one.
const token_neighbors: List<Text> = ["", "x", "LOGIN ", " x", "(", "é"]

type Middle = Int where 0 <= it < token_middles.size
type Neighbor = Int where 0 <= it < token_neighbors.size

test "no token goes on record in a reason, however it's spelled and whatever is beside it" (
  middle: Middle,
  before: Neighbor,
  after: Neighbor,
  as_json: Bool,
) {
  token = "secret-half{token_middles[middle]}other-half"
  supervisors = if as_json or token.has(',') or token.has('"') {
    "\{\"{neo_token}\":\"neo\",{json.quote(token)}:\"kago\"}"
  } else {
    "neo:{neo_token},kago:{token}"
  }

  with_held_parcel(() => {
    start(["SUPERVISORS={supervisors}"])
    scenarios.close("neo")
    log_in("neo")
    expect send("kago", "LOGIN {token}") == "OK supervisor=kago"
    for request in ["RELABEL GB-001 6 3.6", "SIGN GB-001 -2 -1.1989", "REGRADE GB-001 tinted 3"] {
      if request.starts_with("REGRADE ") {
        _ = send("neo", "RELEASE GB-001\nASSIGN GB-001 white 3")
      }

      reason = "{token_neighbors[before]}{token}{token_neighbors[after]}"
      for caller in ["neo", "kago"] { expect send(caller, "{request} {reason}") == token_in_reason }
      expect send("neo", "{request} {reason.replace(" ", " \t")}") == token_in_reason

      // Part of a token isn't caught.
      expect send("neo", "{request} {token.trim_prefix("s")}").starts_with("OK ")
    }

    expect scenarios.count_files_containing("secret-half") == 0
    expect scenarios.count_files_containing("ecret-half") > 0
  })
}
