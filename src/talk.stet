// Handles one connection. A write gets its reply only once it's on disk, and a read sees only
// what's on disk.
import addr
import error
import net
import server/listener
import server/rules
import server/saved_state
import server/store
import ./commands
import ./protocol
import ./queries
import ./rejection { Rejection }
import ./state { database }
import ./supervisors { Supervisor, Tokens }

// This has room for the longest token that SUPERVISORS can hold. The most grades, with the longest
// names, need less.
const max_line_size = "LOGIN ".size + 16_384

pub const options: listener.Options = listener.Options {
  idle_timeout: 10m,
  request_read_timeout: 10m,  // Some clients send each key as it's typed.
  shutdown_timeout: 4s,
  files_per_connection: 0,
}

pub fn handle_connection(edit connection: listener.Connection, tokens: Tokens) {
  caller = connection.address() else addr.Addr.v4(0)  // Callers with no address share one throttle.
  var supervisor: Supervisor? = none
  loop {
    connection.mark_idle()  // A shutdown doesn't wait for a connection that is between requests.
    line = connection.read_line(max_line_size)
    reply = respond(line, caller, tokens, edit supervisor) catch e {
      match e {
        Rejection(reason) if reason.ends_connection() =>
          return connection.send("{reason.reply()}\n")
        Rejection(reason) => reason.reply()
        error.Error(failure) => {
          Log.line("can't reach the records: {failure}")
          return connection.send("ERR down the records can't be reached\n")
        }
      }
    }

    connection.send("{reply}\n")
  }
}

fn respond(line: [u8], caller: addr.Addr, tokens: Tokens, edit supervisor: Supervisor?) -> Text {
  // A login's reply has the supervisor's name and nothing else.
  claim if succeeds {
    every supervisors.log_in returned known { result == "OK supervisor={known.name}" }
  }

  // A blank line is refused with a reminder, and changes neither the records nor the login.
  claim if line.all(c => c is ' ' | '\t' | '\r') {
    fails Rejection.usage("a request begins with a command")
      and saved_state.Database.change never called
      and identical(supervisor, old supervisor)
  }

  match protocol.parse(line) {
    :query(query) => store.read_state(database.state(), state => queries.run(state, query))
    :command(command) => database.change(
      rules.no_caller(),
      (state, tx) => commands.run(edit state, command, supervisor, tokens, tx.now),
    )
    :log_in(token) => {
      known = supervisors.log_in(caller, token, tokens)
      reply = "OK supervisor={known.name}"
      supervisor = known
      reply
    }
  }
}

pub fn send_goodbye(socket: net.Conn, reason: listener.EndReason) {
  match reason {
    :full => _ = Net.write(socket, "ERR full there are too many connections\n")
    :too_long => _ = Net.write(socket, "ERR long a line can have {max_line_size} bytes at most\n")
    :draining | :idle | :stopped(_) | :closed | :aborted => {}
  }
}
