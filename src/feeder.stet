// Keeps the machine running in the background, whether or not anyone is connected.
import tasks
import server/rules
import ./state { database }

const retry_delay = 5s

// Runs until the server shuts down.
pub fn run(pace: Duration) {
  while not tasks.is_canceled() {
    feed_when_ready(pace) catch e {
      if tasks.is_canceled() { return }
      Log.line("sorting has paused, since a stone can't be recorded: {e}")
      _ = tasks.sleep(retry_delay)
    }
  }
}

fn feed_when_ready(pace: Duration) {
  if not database.state().machine.is_sorting() {
    opening = database.watch(state => state.machine.is_sorting())
    _ = opening.key.wait_until(forever, () => opening.is_due())
  } else if tasks.sleep(pace) is :woke {
    database.change(rules.no_caller(), (state, _) => state.feed())
  }
}
