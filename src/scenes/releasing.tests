// Releasing a parcel, and signing for one that's held.
import tasks
import server/scenarios { power_loss, set_disk_fault, start, wait, write_bytes }
import ./client { log_in, send }
import ./setups { one_short, sign_for_shortage, with_empty_parcel, with_held_parcel, with_machine }

with scenarios

test "a parcel is released once it reconciles, and its records stay as they were" {
  with_machine(() => {
    expect send("sorter", "OPEN P1 standard 4 2.4 seed=228") == "OK seed=228"
    expect send("sorter", "RELEASE P1").starts_with("ERR sorting ")
    wait(20s)
    expect send("sorter", "RELEASE P2").starts_with("ERR missing ")
    expect send("sorter", "RELEASE P1") == "OK status=released"
    expect send("sorter", "STATUS") == "OK status=empty"
    (stones, report) = (send("sorter", "POLL P1"), send("sorter", "REPORT P1"))
    expect stones.starts_with("OK lines=4 status=released parcel=P1 sorted=4\n")
    expect report.contains("\ntotal stones=4 carats=2.4011\n") and report.contains("\nreleased at=")

    expect send("sorter", "OPEN P1 standard 2 1").starts_with("ERR exists ")
    expect send("sorter", "OPEN P10 standard 2 1 seed=1") == "OK seed=1"
    wait(20s)
    expect send("sorter", "RELEASE P1").starts_with("ERR released ")
    expect send("sorter", "STATUS") == "OK status=reconciled parcel=P10 sorted=2"
    expect send("sorter", "POLL P1") == stones
    expect send("sorter", "REPORT P1") == report
  })
}

test "a parcel that's short stays locked in, even after a restart" {
  with_machine(() => {
    expect send("before", "OPEN P1 {one_short}") == "OK seed=228"
    wait(20s)
    power_loss()
    start([])
    expect send("after", "RELEASE P1")
      == "ERR locked the trays differ from the label by stones=-1 carats=-0.5989"
    expect send("after", "OPEN P2 standard 5 3").starts_with("ERR busy ")
  })
}

// ## Signing

test "a supervisor who records the exact difference lets the parcel out" {
  with_held_parcel(() => {
    expect send("neo", "SIGN GB-001 -1 -0.6 roughly")
      == "ERR mismatch the difference to record is stones=-1 carats=-0.5989"
    expect send("neo", "SIGN P2 -1 -0.5989 wrong parcel").starts_with("ERR missing ")
    expect send("sorter", "RELEASE GB-001").starts_with("ERR locked ")

    expect send("neo", sign_for_shortage) == "OK status=signed"
    expect send("sorter", "OPEN P2 standard 5 3").starts_with("ERR busy ")
    expect send("sorter", "RELEASE GB-001") == "OK status=released"
    expect send("neo", sign_for_shortage).starts_with("ERR released ")

    report = send("sorter", "REPORT GB-001")
    expect report.contains("\nsigned by=neo at=")
    expect report.contains(" stones=-1 carats=-0.5989 reason=one stone short, seal was intact\n")
  })
}

test "nobody else can record a difference, even while a supervisor is logged in" {
  with_held_parcel(() => {
    expect send("sorter", sign_for_shortage).starts_with("ERR denied ")

    reply = write_bytes("guesser", "LOGIN neo\n{sign_for_shortage}\n", 1s)
    expect reply.bytes() == "ERR token that isn't a supervisor's token\n"
    expect reply.is_closed()
    expect send("sorter", "STATUS") == "OK status=held parcel=GB-001 sorted=4"
  })
}

test "a loss can't be signed for with a reason that says nothing" {
  with_empty_parcel(() => {
    for reason in ["\u{a0}", "\u{200b}", "\u{3000}", "..."] {
      expect send("neo", "SIGN P -1 -1 {reason}")
        == "ERR invalid a reason needs at least one letter or digit (A-Z, a-z or 0-9)"
    }

    expect send("neo", "RELEASE P")
      == "ERR locked the trays differ from the label by stones=-1 carats=-1.0000"
    expect send("neo", "SIGN P -1 -1 René found it empty") == "OK status=signed"
    expect send("neo", "REPORT P").ends_with(" reason=René found it empty")
  })
}

// ## Races and faults

test "when two supervisors sign and release at once, each is done once" {
  with_held_parcel(() => {
    log_in("mpho")
    names: List<Text> = ["neo", "mpho"]
    replies = simulate(only: [], () => {
      tasks.map(names, name => (send(name, sign_for_shortage), send(name, "RELEASE GB-001")))
    })

    expect replies.count(reply => reply.0.starts_with("OK ")) == 1
    expect replies.count(reply => reply.1.starts_with("OK ")) == 1
    signer = if replies[0].0.starts_with("OK ") { names[0] } else { names[1] }
    expect send("sorter", "REPORT GB-001").contains("\nsigned by={signer} ")
  })
}

test "a release whose caller has gone takes effect, and shows only once it's on disk" {
  with_held_parcel(() => {
    expect send("neo", sign_for_shortage) == "OK status=signed"
    set_disk_fault(:slow(2s))
    expect write_bytes("sorter", "RELEASE GB-001\n", 200ms).bytes().is_empty()
    scenarios.close("sorter")
    expect send("reader", "STATUS") == "OK status=signed parcel=GB-001 sorted=4"

    wait(10s)
    expect send("reader", "STATUS") == "OK status=empty"
    expect send("reader", "REPORT GB-001").starts_with("OK lines=10 status=released ")
  })
}

test "whatever fails, a short parcel never leaves without its signature" {
  set_time_limit(120s)
  with_held_parcel(() => {
    (signed, released) =
      simulate(() => (send("neo", sign_for_shortage), send("sorter", "RELEASE GB-001")))

    report = send("reader", "REPORT GB-001")
    (has_signature, has_left) =
      (report.contains("\nsigned by=neo "), report.contains("\nreleased at="))
    expect has_signature or not (has_left or signed == "OK status=signed")
    expect has_left or released != "OK status=released"

    // A release that got no reply may still be on its way to the disk, and land between two reads.
    wait(10s)
    has_left_by_now = send("reader", "REPORT GB-001").contains("\nreleased at=")
    expect has_left_by_now == (send("reader", "STATUS") == "OK status=empty")
    expect has_left_by_now == has_left or (has_left_by_now and has_signature)
  })
}
