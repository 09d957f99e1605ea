// The states in which scenes begin.
import server/scenarios { start, wait }
import ../main { with_server }
import ./client { log_in, send, sort }

pub const load_standard =
  "LOAD standard small:0-0.5:0-1000 white:0.5-100:0-400 tinted:0.5-100:400-1000"

// Starts the server with the standard boundaries loaded.
pub fn with_machine(scenario: fn()) {
  with_server(() => {
    expect send("setup", load_standard) == "OK grades=3"
    scenario()
  })
}

// The same, with no pause between feeds.
fn with_fast_machine(scenario: fn()) {
  with_machine(() => {
    start(["--listen", "127.0.0.1:8090", "--pace", "0s"])
    scenario()
  })
}

// Starts the server with neo logged in, and with this parcel sorted.
pub fn with_sorted(opening: Str, scenario: fn()) {
  with_fast_machine(() => {
    log_in("neo")
    sort(opening)
    scenario()
  })
}

// Starts the server with neo logged in, and with P held because it was empty.
pub fn with_empty_parcel(scenario: fn()) {
  with_server(() => {
    log_in("neo")
    expect send("neo", "LOAD b all:0-100:0-1000") == "OK grades=1"
    expect send("neo", "OPEN P b 1 1 inside=0,0").starts_with("OK seed=")
    expect send("neo", "STATUS") == "OK status=held parcel=P sorted=0"
    scenario()
  })
}

// Starts the server with 501 sorted stones in P1. The parcels on either side of it in the records
// have been released.
pub fn with_large_parcel(scenario: fn()) {
  with_fast_machine(() => {
    for id in ["P0", "P10"] {
      expect send("loader", "OPEN {id} standard 2 1 seed=1") == "OK seed=1"
      wait(1s)
      expect send("loader", "RELEASE {id}") == "OK status=released"
    }

    expect send("loader", "OPEN P1 standard 501 300 seed=1") == "OK seed=1"
    wait(20s)
    scenario()
  })
}

// ## The parcel that's one stone short

// The rest of an OPEN, for a parcel that's labeled as five stones and holds the four below.
pub const one_short = "standard 5 3 inside=4,2.4 seed=228"

// This seed has a double feed, and a stone that's still borderline on its second pass.
pub const stones_of_seed_228 = """
  OK lines=4 status=reconciled parcel=P1 sorted=4
  stone 1 tray=tinted carats=0.7851+-0.0010 color=740+-10 passes=1
  stone 2 tray=tinted carats=0.5880+-0.0010 color=463+-10 passes=1
  stone 3 tray=review carats=0.6014+-0.0005 color=397+-3 passes=2
  stone 4 tray=small carats=0.4266+-0.0014 color=900+-10 passes=1
  """

pub const sign_for_shortage = "SIGN GB-001 -1 -0.5989 one stone short, seal was intact"

// Starts the server with neo logged in, and with that parcel held as GB-001.
pub fn with_held_parcel(scenario: fn()) { with_sorted("GB-001 {one_short}", scenario) }

// The same, once GB-001 has been signed for and released.
pub fn with_released_parcel(scenario: fn()) {
  with_held_parcel(() => {
    sign_and_release()
    scenario()
  })
}

pub fn sign_and_release() {
  expect send("neo", sign_for_shortage) == "OK status=signed"
  expect send("neo", "RELEASE GB-001") == "OK status=released"
}
