// How a request's words are read, and which of several faults it's refused for.
import server/scenarios { write_bytes }
import ./client { send, wait_until_sorted }
import ./setups { sign_and_release, with_held_parcel, with_released_parcel }

with scenarios

test "a LOAD with several faults is refused for its names, then an overlap, then a gap" {
  with_held_parcel(() => {
    expect send("neo", "LOAD standard a:0-2:0-1000 a:1-3:0-1000")
      == "ERR invalid two grades are named a"
    expect send("neo", "LOAD standard a:0-2:0-1000 b:1-3:0-1000")
      == "ERR overlap a and b both take 1.0000 ct at color 0"
    expect send("neo", "LOAD standard a:0-1:0-1000")
      == "ERR gap no grade takes 1.0000 ct at color 0"
  })
}

test "an OPEN with several faults is refused for its words before what's on record" {
  with_held_parcel(() => {
    expect send("neo", "OPEN B! nope x 1") == "ERR invalid a whole number was expected"
    expect send("neo", "OPEN B! nope 0 0")
      == "ERR invalid a name is 1 to 32 letters, digits and - _ . /"
    expect send("neo", "OPEN B nope 0 0 x=1")
      == "ERR invalid the options are inside=stones,carats and seed=number"
    expect send("neo", "OPEN B nope 0 0")
      == "ERR invalid a parcel has 1 to 100000 stones, of 0.02 to 40 ct each"
    expect send("neo", "OPEN B nope 1 1") == "ERR missing nothing is on record as nope"

    sign_and_release()
    expect send("neo", "OPEN GB-001 nope 1 1") == "ERR exists the name GB-001 has been used"
  })
}

test "case matters in the names of parcels, boundaries and grades" {
  with_released_parcel(() => {
    expect send("neo", "OPEN gb-001 standard 4 2.4 seed=228") == "OK seed=228"
    wait_until_sorted()
    expect send("neo", "STATUS") == "OK status=reconciled parcel=gb-001 sorted=4"
    expect send("neo", "GRADES Standard") == "ERR missing nothing is on record as Standard"
    expect send("neo", "LOAD x Review:0-100:0-1000") == "OK grades=1"
  })
}

test "a stone's number is any 64-bit whole number, however it's written" {
  with_released_parcel(() => {
    expect send("neo", "ASSIGN GB-001 white -3") == "ERR stone the review tray has no stone -3"
    expect send("neo", "ASSIGN GB-001 white 9223372036854775808")
      == "ERR invalid a whole number was expected"
    expect send("neo", "ASSIGN GB-001 white 03") == "OK pending=0"
  })
}

test "a supervisor whose reason isn't in UTF-8 is told so, and can try again" {
  with_held_parcel(() => {
    e_acute_in_latin_1: [u8] = [0xe9]
    request = concat(["SIGN GB-001 -1 -0.5989 counted again with Ren", e_acute_in_latin_1, "\n"])
    expect write_bytes("neo", request, 1s).bytes().utf8_lossy()
      == "ERR invalid a request has to be in UTF-8\n"
    expect send("neo", "SIGN GB-001 -1 -0.5989 counted again with René") == "OK status=signed"
  })
}
