// Logging in, and the tokens that the server starts with.
import json
import tasks
import server/scenarios { checkpoint, start, wait, write_bytes }
import ../main { with_server, with_stopped_server }
import ./client { listed, log_in, mpho_token, send, without_times }
import ./setups { sign_for_shortage, with_held_parcel }

with scenarios

test "a login ends with its connection" {
  with_held_parcel(() => {
    scenarios.close("neo")
    expect send("neo", sign_for_shortage).starts_with("ERR denied ")
  })
}

test "a second login replaces the first" {
  with_held_parcel(() => {
    expect send("neo", "LOGIN {mpho_token}") == "OK supervisor=mpho"
    expect send("neo", "SIGN GB-001 -1 -0.5989 one \t  short") == "OK status=signed"
    expect listed("REPORT GB-001").map(without_times).last()
      == "signed by=mpho at=TIME stones=-1 carats=-0.5989 reason=one short"
  })
}

test "a supervisor whose token is a phrase can let a held parcel out" {
  with_held_parcel(() => {
    start(["SUPERVISORS=kago:correct horse battery staple"])
    expect send("kago", "LOGIN correct horse battery staple") == "OK supervisor=kago"
    expect send("kago", sign_for_shortage) == "OK status=signed"
    expect send("kago", "RELEASE GB-001") == "OK status=released"
  })
}

const throttled = "ERR throttled too many wrong tokens have come from this address"

test "wrong tokens end in a throttle, which lets one more through every two seconds" {
  with_held_parcel(() => {
    replies = tasks.map_index(40, i => send("guesser-{i}", "LOGIN {i}"))
    expect replies.count(reply => reply.starts_with("ERR token ")) == 30
    expect replies.count(reply => reply == throttled) == 10

    // A guesser gets no further line run, but a supervisor isn't locked out.
    reply = write_bytes("guesser", "LOGIN 4821\n{sign_for_shortage}\n", 1s)
    expect reply.bytes() == "{throttled}\n"
    expect reply.is_closed()
    scenarios.close("neo")
    log_in("neo")

    // Spaces around a guess don't make it a long token.
    expect send("guesser", "LOGIN {" ".repeat(16)}4821{" ".repeat(16)}") == throttled

    wait(2s)
    log_in("mpho")
    expect send("guesser", "LOGIN 40").starts_with("ERR token ")
    expect send("guesser", "LOGIN 41") == throttled
    expect send("sorter", "STATUS") == "OK status=held parcel=GB-001 sorted=4"
  })
}

// ## Odd tokens

// Whether the server will start with this token. If it does, the token has to log in.
fn try_token(token: Str) -> Bool {
  since = checkpoint()
  start(["SUPERVISORS=\{{json.quote(token).replace("}", `\u007d`)}:\"kago\"}"])
  if since.exit_codes().has(2) { return false }
  expect send("kago", "LOGIN {token}") == "OK supervisor=kago"
  scenarios.close("kago")
  true
}

test "any token that the server starts with can log in" (token: Text) {
  with_server(() => {
    _ = try_token(token)

    // Few drawn ones are long enough by themselves.
    _ = try_token("{token}0123456789abcdef{token}")
  })
}

test "a token can log in with white space anywhere in it, or at the greatest length" {
  with_server(() => {
    long = "0123456789abcdef"
    for space in [" ", "  ", "\t", "\r", "\n", "\u{b}", "\u{c}", "\u{a0}", "\u{2028}"] {
      for token in ["{long}{space}b", "{space}{long}", "{long}{space}"] { _ = try_token(token) }
    }

    expect try_token("{long}  b c")
    expect try_token("x".repeat(16_384))
    expect not try_token("x".repeat(16_385))
  })
}

test "the server won't start with a token whose login would be taken for HTTP" {
  with_server(() => { expect not try_token("0123456789abcdef HTTP/1.1") })
}

test "a token that's shaped like any protocol's first line can log in, if the server starts" {
  target = each("0123456789abcdef", "/0123456789abcdef", "http://a/0123456789", "01234567 89abcdef")
  with_server(() => {
    for protocol in ["HTTP", "http", "RTSP", "SIP"] {
      for version in ["", "/", "/1.0", "/2", "/1.x", "/1.1 b"] {
        _ = try_token("{target} {protocol}{version}")
      }
    }
  })
}

// ## The setting SUPERVISORS

test "the server won't start without a supervisor whose name fits in a report" {
  settings: List<Str> = [
    each("OTHER=1", "SUPERVISORS=", "SUPERVISORS=\{}", "SUPERVISORS=a b:0123456789abcdef"),
  ]
  with_stopped_server(settings, () => {
    expect scenarios.run_command("--listen 127.0.0.1:8090").exit_code == 2
  })
}

const short_token_error =
  "error: SUPERVISORS: tokens need at least 16 bytes, and pairs go name:token"
    + " (in JSON, each token maps to its name)\n"

// The message is always the same and nothing else is printed, so it can't tell of a name or a
// token.
fn expect_short_token_refused(supervisors: Str) {
  with_stopped_server(["SUPERVISORS={supervisors}"], () => {
    // A scene's disk starts with a folder named data, so this names another.
    server = scenarios.start_command("--listen 127.0.0.1:8090 --data records")
    expect server.wait_for_exit(5s) == 2
    expect server.stderr() == short_token_error and server.stdout() == ""
    expect not scenarios.main_host().edit_disk(disk => disk.is_folder("records"))
  })
}

test "the server won't start with a short token, or with a name in a token's place" {
  expect_short_token_refused(
    each(
      "neo:123456789012345",
      "0123456789abcdef0123456789abcdef:neo",
      "neo:1234567890123456,mpho:4821",
      `{"4821":"keamogetse.molefe"}`,
      // These are wrong in another way too, but it's the short token that explains them.
      "neo:",
      "0123456789abcdef0123456789abcdef+=:neo",
      "0123456789abcdef:neo,fedcba9876543210:neo",
      `{"neo":"0123456789abcdef","neo":"fedcba9876543210"}`,
      // An escape counts as what it stands for.
      ` {"\u0034\u0038\u0032\u0031":"keamogetse.molefe"} `,
    )
  )
}

test "a token of 16 bytes is enough, in either form" {
  (supervisors, token) = each(
    ("neo:1234567890123456", "1234567890123456"),
    (`{"12345678,0123456":"neo"}`, "12345678,0123456"),
    ("neo:12345678:0123456", "12345678:0123456"),
    ("neo:éééééééé", "éééééééé"),
  )
  with_server(() => {
    start(["SUPERVISORS={supervisors}"])
    expect send("neo", "LOGIN {token}") == "OK supervisor=neo"
  })
}

// These make tokens on both sides of 16 bytes, with characters that are easy to miscount or to take
// for the token's end. Only JSON can hold the last two.
pub const token_marks: List<Text> = ["", ":", " ", "é", "\\", "\{", ",", "\""]

type Mark = Int where 0 <= it < token_marks.size
type Padding = Int where 12 <= it <= 20
type TokenPlans = List<(Mark, Padding)> where 1 <= it.size <= 3

test "the server starts exactly when every token has 16 bytes" (plans: TokenPlans, as_json: Bool) {
  var names = Map<Text, Text>()
  for at, (mark, padding) in plans {
    names["{at}{token_marks[mark]}{"x".repeat(padding)}"] = "s{at}"
  }

  supervisors = if as_json or names.any((token, _) => token.has(',') or token.has('"')) {
    json.encode(names)
  } else {
    names.map((token, name) => "{name}:{token}").join(",")
  }

  if names.any((token, _) => token.size < 16) { return expect_short_token_refused(supervisors) }
  with_server(() => {
    start(["SUPERVISORS={supervisors}"])
    for token, name in names { expect send(name, "LOGIN {token}") == "OK supervisor={name}" }
  })
}
