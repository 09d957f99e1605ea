// Loading boundaries, sorting a parcel and reading its results.
import tasks
import server/scenarios { checkpoint, power_loss, send_sigterm, set_disk_fault, start, wait }
import ../main { with_server }
import ./client { field, listed, send, sort, wait_until_sorted }
import ./setups {
  load_standard, stones_of_seed_228, with_large_parcel, with_machine, with_released_parcel,
}

with scenarios

test "boundaries survive a power failure, and can't be replaced" {
  with_server(() => {
    expect send("before", load_standard) == "OK grades=3"
    power_loss()
    start([])
    expect send("after", "LOAD standard all:0-100:0-1000").starts_with("ERR exists ")
    expect send("after", "GRADES standard") == """
      OK lines=3 boundaries=standard
      small:0.0000-0.5000:0-1000
      white:0.5000-100.0000:0-400
      tinted:0.5000-100.0000:400-1000
      """
    expect send("after", "GRADES other").starts_with("ERR missing ")
  })
}

test "an opened parcel is sorted at the machine's pace" {
  with_machine(() => {
    expect send("sorter", "STATUS") == "OK status=empty"
    expect send("sorter", "OPEN P1 other 5 3").starts_with("ERR missing ")
    expect send("sorter", "OPEN P1 standard 5 3 seed=1") == "OK seed=1"
    wait(2s)
    expect send("sorter", "STATUS") == "OK status=sorting parcel=P1 sorted=2"
    wait(10s)
    expect send("sorter", "STATUS") == "OK status=reconciled parcel=P1 sorted=5"
    expect send("sorter", "OPEN P2 standard 5 3") == "ERR busy P1 is in the machine"
  })
}

const report_of_seed_228 = """
  OK lines=8 status=reconciled parcel=P1 sorted=4
  tray small stones=1 carats=0.4266
  tray white stones=0 carats=0.0000
  tray tinted stones=2 carats=1.3731
  tray review stones=1 carats=0.6014
  total stones=4 carats=2.4011
  label stones=4 carats=2.4000
  difference stones=0 carats=0.0011 tolerance=0.0140
  run boundaries=standard remeasured=1 doubles=1 unsettled=0
  """

test "results can be polled in parts, and the report accounts for every tray" {
  with_machine(() => {
    expect send("sorter", "POLL P1").starts_with("ERR missing ")
    expect send("sorter", "OPEN P1 standard 4 2.4 seed=228") == "OK seed=228"
    expect send("sorter", "POLL P1") == "OK lines=0 status=sorting parcel=P1 sorted=0"
    wait(20s)
    expect send("sorter", "POLL P1") == stones_of_seed_228
    expect send("sorter", "POLL P1 3") == """
      OK lines=1 status=reconciled parcel=P1 sorted=4
      stone 4 tray=small carats=0.4266+-0.0014 color=900+-10 passes=1
      """
    expect send("sorter", "POLL P1 4") == "OK lines=0 status=reconciled parcel=P1 sorted=4"
    expect send("sorter", "REPORT P1") == report_of_seed_228
  })
}

test "a seed that the machine chose repeats its run" {
  with_released_parcel(() => {
    seed = field(send("neo", "OPEN R standard 20 12"), "seed")
    wait_until_sorted()
    expect send("neo", "RELEASE R") == "OK status=released"
    sort("S standard 20 12 seed={seed}")
    expect listed("POLL R").size == 20 and listed("POLL S") == listed("POLL R")
  })
}

// This seed's stone is as dark as any, and its first reading is as high as it can be.
test "a stone isn't remeasured for being near the end of the color scale" {
  with_machine(() => {
    expect send("sorter", "OPEN P1 standard 1 1 seed=2190536") == "OK seed=2190536"
    wait(5s)
    stone = send("sorter", "POLL P1")
    expect stone.contains(" tray=tinted ") and stone.ends_with(" passes=1")
    expect send("sorter", "REPORT P1").contains(" remeasured=0 ")
  })
}

test "a poll stops at 500 stones, and never runs into another parcel's" {
  with_large_parcel(() => {
    // Each is the number to start after, the first stone that's listed, and how many there are.
    for (after, first, count) in [
      (0, 1, 500),
      (1, 2, 500),
      (2, 3, 499),
      (500, 501, 1),
      (501, 0, 0),
      (Int.min_value(), 1, 500),
      (Int.max_value(), 0, 0),
    ] {
      numbers = listed("POLL P1 {after}").map(line => line.words().get(1)?.to_int() else 0)
      expect numbers == List.filled_by(count, at => first + at)
    }
  })
}

// ## Races and faults

test "when several sorters open parcels at once, only one gets the machine" {
  with_machine(() => {
    replies = simulate(only: [], () => {
      tasks.map_index(3, i => send("sorter-{i}", "OPEN P{i} standard 5 3 seed=1"))
    })

    winner = replies.find("OK seed=1") else panic("one of them should get it")
    expect replies.count(reply => reply == "ERR busy P{winner} is in the machine") == 2
    expect send("sorter", "STATUS").contains(" parcel=P{winner} ")
  })
}

test "sorting pauses while the disk is full, and then goes on" {
  with_machine(() => {
    expect send("sorter", "OPEN P1 standard 5 3 seed=1") == "OK seed=1"
    set_disk_fault(:full)
    wait(20s)
    expect send("sorter", "STATUS") == "OK status=sorting parcel=P1 sorted=0"
    set_disk_fault(:ok)
    wait(20s)
    expect send("sorter", "STATUS") == "OK status=reconciled parcel=P1 sorted=5"
  })
}

test "a shutdown doesn't wait for the parcel, which is finished after the next start" {
  with_machine(() => {
    expect send("before", "OPEN P1 standard 20 12 seed=1") == "OK seed=1"
    wait(3s)
    since = checkpoint()
    send_sigterm()
    expect since.exit_codes() == [0]
    expect checkpoint().at - since.at < 1_000

    start([])
    wait(30s)
    expect send("after", "STATUS") == "OK status=reconciled parcel=P1 sorted=20"
  })
}

test "whatever fails during sorting, each stone is counted once" {
  set_time_limit(120s)
  with_machine(() => {
    open = "OPEN P1 standard 4 2.4 seed=228"
    reply = simulate(() => {
      opened = send("sorter", open)
      wait(6s)
      opened
    })

    // A confirmed parcel is still there, and an unconfirmed one can safely be opened again.
    retry = send("retry", open)
    expect retry == "ERR busy P1 is in the machine" or (retry == "OK seed=228" and reply != retry)
    wait(20s)
    expect send("reader", "POLL P1") == stones_of_seed_228
    expect send("reader", "REPORT P1") == report_of_seed_228
  })
}
