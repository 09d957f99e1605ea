// These tests run the real main on a simulated network, disk and clock.
import server/scenarios { power_loss, start, write_bytes }

with scenarios

fn with_server(scenario: fn()) {
  scenarios.run(main, settings: ["--listen", "127.0.0.1:8090"], scenario)
}

// Sends a request on the named connection, which stays open. Returns the reply, which is empty if
// there wasn't one.
fn send(connection: Str, request: Str) -> Text {
  write_bytes(connection, "{request}\n", 10s).bytes().utf8_lossy().trim_end()
}

const load_standard = "LOAD standard small:0-0.5:0-1000 white:0.5-100:0-400 tinted:0.5-100:400-1000"

test "boundaries survive a power failure, and can't be replaced" {
  with_server(() => {
    expect send("before", load_standard) == "OK grades=3"
    power_loss()
    start([])
    expect send("after", "LOAD standard all:0-100:0-1000").starts_with("ERR exists ")
    expect send("after", "GRADES standard") == """
      OK lines=3
      small:0.0000-0.5000:0-1000
      white:0.5000-100.0000:0-400
      tinted:0.5000-100.0000:400-1000
      """
    expect send("after", "GRADES other").starts_with("ERR missing ")
  })
}

test "a line that isn't a command closes the connection, and the lines after it aren't run" {
  with_server(() => {
    reply = write_bytes("stranger", "HELLO\n{load_standard}\n", 1s)
    expect reply.bytes() == "ERR unknown there's no such command\n"
    expect reply.is_closed()
    expect send("sorter", "GRADES standard").starts_with("ERR missing ")
  })
}

test "a line that's too long is refused" {
  with_server(() => {
    expect send("sorter", "LOAD {"x".repeat(9_000)}").starts_with("ERR long ")
  })
}
