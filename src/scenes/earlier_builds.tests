// Data that earlier builds saved. Each folder leaves out the space that the store had set aside.
import server/scenarios { start }
import ../main { with_saved_data }
import ./client { listed, log_in, neo_token, send, without_times }
import ./hand_grading { finish_account, regraded_account, regraded_stone_3 }
import ./relabeling { end_after_needless_signature, relabel_and_release }

with scenarios

// The records of an earlier build, which let P be signed for with just a no-break space.
const blank_reason_data = embed "../../test/blank_reason_data/"

test "a signature that was saved with a blank reason still reads, and lets its parcel out" {
  with_saved_data(blank_reason_data, () => {
    signature = "signed by=neo at=2027-01-07T21:46:03.845Z stones=-1 carats=-1.0000 reason=\u{a0}"
    expect send("before", "REPORT P") == """
      OK lines=7 status=signed parcel=P sorted=0
      tray all stones=0 carats=0.0000
      tray review stones=0 carats=0.0000
      total stones=0 carats=0.0000
      label stones=1 carats=1.0000
      difference stones=-1 carats=-1.0000 tolerance=0.0120
      run boundaries=b remeasured=0 doubles=0 unsettled=0
      {signature}
      """
    expect send("before", "RELEASE P") == "OK status=released"

    start([])
    expect send("after", "REPORT P").contains("\n{signature}\nreleased at=")
  })
}

test "a signature that was saved with a blank reason outlasts a relabeling" {
  with_saved_data(blank_reason_data, () => {
    log_in("neo")
    signature = listed("REPORT P")[6]
    expect send("neo", "RELABEL P 2 1 the packet says two") == "OK status=held"
    expect listed("REPORT P").last() == "was_{signature}"
  })
}

// The records of the last build that had no hand grading, which signed for GB-001 and released it.
const released_data = embed "../../test/released_data/"

test "a parcel that an earlier build released can be graded and closed" {
  with_saved_data(released_data, () => {
    log_in("neo")
    expect listed("UNCLOSED") == ["parcel GB-001 pending=1"]
    finish_account()
  })
}

// The records of the last build that had no RELABEL, which opened GB-001 and held it.
const held_data = embed "../../test/held_data/"

test "a parcel that an earlier build opened can be relabeled" {
  with_saved_data(held_data, () => {
    log_in("neo")
    relabel_and_release()
  })
}

// The records of the last build that had no was_signed line. It signed for the short parcel as Q,
// relabeled it and released it, and then let K be signed for with a token in the reason.
const relabeled_data = embed "../../test/relabeled_data/"

test "an earlier build's signature from before a relabeling reads was_signed, and its reasons stay" {
  with_saved_data(relabeled_data, () => {
    expect listed("REPORT Q")[6..].map(without_times).join("\n") == end_after_needless_signature
    expect send("sorter", "RELEASE K") == "OK status=released"
    expect listed("REPORT K")[8].ends_with(" reason=one shortLOGIN {neo_token}")
  })
}

// The records of the last build in which a HandGrade's `regrading` had its old name. It assigned
// GB-001's review stone, and regraded it.
const regraded_data = embed "../../test/regraded_data/"

test "a stone that an earlier build regraded keeps both decisions, and can't be regraded again" {
  with_saved_data(regraded_data, () => {
    log_in("neo")
    expect send("neo", "REGRADE GB-001 white 3 I disagree")
      == "ERR graded stone 3 has already been corrected"
    expect listed("REVIEW GB-001").map(without_times) == [regraded_stone_3]
    expect listed("ACCOUNT GB-001").join("\n") == regraded_account
  })
}
