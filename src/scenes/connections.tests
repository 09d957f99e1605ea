// Lines that aren't requests, and the time limits on a line.
import server/scenarios { wait, write_bytes }
import ../main { with_server }
import ./client { log_in, send }
import ./setups { load_standard, with_empty_parcel }

with scenarios

test "a line that isn't a command closes the connection, and the lines after it aren't run" {
  with_server(() => {
    reply = write_bytes("stranger", "HELLO\n{load_standard}\n", 1s)
    expect reply.bytes() == "ERR unknown there's no such command\n"
    expect reply.is_closed()
    expect send("sorter", "GRADES standard").starts_with("ERR missing ")
  })
}

test "a line that's too long is refused" {
  with_server(() => {
    expect send("sorter", "LOGIN {"x".repeat(16_385)}").starts_with("ERR long ")
  })
}

// ## Blank lines

const blank_line_reply = "ERR usage a request begins with a command"

test "a blank line doesn't log a supervisor out" {
  with_empty_parcel(() => {
    for line in ["", "  \r"] { expect send("neo", line) == blank_line_reply }
    expect send("neo", "SIGN P -1 -1 seal broken") == "OK status=signed"

    reply = write_bytes("neo", "status\n", 1s)
    expect reply.bytes() == "ERR unknown there's no such command\n"
    expect reply.is_closed()
  })
}

type Blank = Int where 0 <= it < 3

test "any blank line gets one reply, and leaves the connection as it was" (blanks: List<Blank>) {
  line = blanks.map(at => " \t\r"[at]).utf8_lossy()
  with_empty_parcel(() => {
    requests = "{line}\nSIGN P -1 -1 seal broken"
    expect send("sorter", requests).starts_with("{blank_line_reply}\nERR denied ")
    expect send("neo", requests) == "{blank_line_reply}\nOK status=signed"
  })
}

// ## Time limits

test "pausing in the middle of a line doesn't log a supervisor out" {
  with_server(() => {
    log_in("neo")
    expect not write_bytes("neo", "CLOSE no", 45s).is_closed()
    expect send("neo", "pe") == "ERR missing nothing is on record as nope"
  })
}

// No sum of these is within a second of ten minutes.
const pauses: List<Duration> = [0s, 45s, 298s, 595s, 605s]

// A line is sent in three parts, and the first two would be accepted as a request.
test "a caller has ten minutes to begin a line and ten to finish it, or it isn't carried out" {
  (before, first, second) = (each(pauses), each(pauses), each(pauses))
  with_empty_parcel(() => {
    var is_open = true
    for (pause, part) in [(before, "S"), (first, "IGN P -1 -1 seal broken"), (second, "\n")] {
      wait(pause)
      is_open = is_open and not write_bytes("neo", part, 100ms).is_closed()
    }

    is_in_time = before < 10m and first + second < 10m
    expect is_open == is_in_time
    expect send("reader", "STATUS")
      == "OK status={if is_in_time { "signed" } else { "held" }} parcel=P sorted=0"
  })
}
