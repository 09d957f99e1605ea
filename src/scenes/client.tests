// How a scene talks to the server, and reads its replies.
import time
import server/scenarios { wait, write_bytes }

pub const neo_token = "neo-0123456789abcdef"
pub const mpho_token = "mpho-0123456789abcdef"

// ## Requests

// Sends a request on the named connection, which stays open. Returns the reply, which is empty if
// there wasn't one.
pub fn send(connection: Str, request: Str) -> Text {
  write_bytes(connection, "{request}\n", 10s).bytes().utf8_lossy().trim_end()
}

// Logs a supervisor in, on the connection that has their name.
pub fn log_in(name: Str) {
  token = match name {
    "neo" => neo_token
    "mpho" => mpho_token
    else => panic("{name} isn't a supervisor")
  }

  expect send(name, "LOGIN {token}") == "OK supervisor={name}"
}

// Opens a parcel, and waits until it's sorted.
pub fn sort(opening: Str) {
  expect send("neo", "OPEN {opening}").starts_with("OK seed=")
  wait_until_sorted()
}

pub fn wait_until_sorted() {
  while send("neo", "STATUS").starts_with("OK status=sorting ") { wait(1s) }
}

// Each is a request, and the word that it's refused with.
pub fn expect_refusals(caller: Str, refusals: [(Str, Str)]) {
  for (request, word) in refusals {
    reply = write_bytes(caller, "{request}\n", 10s)
    expect reply.bytes().utf8_lossy().starts_with("ERR {word} ") and not reply.is_closed()
  }
}

// ## Replies

// Returns the lines of a reply that follow its heading, which has to give their number.
pub fn listed(request: Str) -> List<Text> {
  reply = send("reader", request)
  lines = reply.lines()
  count = "OK lines={lines.size - 1}"
  expect if request.starts_with("UNCLOSED") {
    lines[0] == count
  } else {
    lines[0].starts_with("{count} ")
  }

  lines[1..].map(line => "{line}")
}

pub fn field(line: Str, name: Str) -> Text {
  rest = line.cut_text(" {name}=").1 else panic("there's no {name} in {line}")
  rest.cut(' ').0
}

// Puts TIME in place of each time, which has to be in the report's form.
pub fn without_times(line: Str) -> Text {
  line.split(' ')
    .map(word => {
      if word.cut('=') is ("at" | "was_at", some(stamp)) {
        expect time.parse(stamp) is some(moment) and "{moment}" == stamp
        word.replace(stamp, "TIME")
      } else {
        "{word}"
      }
    })
    .join(" ")
}
