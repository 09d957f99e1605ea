// SUPERVISORS=name:token,… sorter --listen HOST:PORT [--data DIR] [--pace TIME]
//
// Plays a machine that sorts rough diamonds. README.md lists its commands.
import cli
import net
import system
import tasks
import server/listener
import server/saved_state
import server/saved_state_disk
import ./feeder
import ./state { database }
import ./supervisors { Tokens }
import ./talk

data Options is cli.Cli {
  listen: net.Address,     // where callers connect
  data: cli.File?,         // the folder that holds the records (data by default)
  pace: Duration = 200ms,  // the pause before each feed
}

fn serve(address: net.Address, pace: Duration, tokens: Tokens) {
  has_listened = listener.serve(
    address.host,
    address.port,
    talk.options,
    port => Console.line("listening on {address.line_with_port(port)}"),
    connection => talk.handle_connection(edit connection, tokens),
    talk.send_goodbye,
    background: () => feeder.run(pace),
  )
  if not has_listened { tasks.quit(1) }
}

// The exit code is 2 for a bad setting, 3 if the data is in use, 4 if it's damaged, and 1 for any
// other failure.
fn main() {
  system.private_file_modes()  // so that this machine's other users can't read what it saves
  options = cli.read<Options>("sorter")
  tokens = supervisors.read_tokens()
  data: Path = options.data?.path() else "data"
  with saved_state.Store = saved_state_disk.open_in(database, data) {
    database.upkeep().run(() => serve(options.listen, options.pace, tokens))
  }
}
