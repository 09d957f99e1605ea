import ./hopper { Stone }
import ./samples { split_at, standard }
import ./units { carat }

type Count = Int where 1 <= it <= 150
type Average = Int where 200 <= it <= 400_000

// Sorts a parcel to the end, and returns it with its stones' records.
fn sort(
  label: Tally,
  contents: Tally,
  seed: Int,
  boundaries: Boundaries = standard(),
) -> (Parcel, List<StoneRecord>) {
  var machine = Machine(), records = List<StoneRecord>()
  machine.open("P1", label, boundaries, Hopper(contents, seed))
  while machine.is_sorting() {
    if machine.feed() is some(record) { records.push(record) }
  }

  (machine.parcel else panic("the parcel is still inside"), records)
}

fn true_stones(contents: Tally, seed: Int) -> List<Stone> {
  var all = Hopper(contents, seed), stones = List<Stone>()
  while not all.is_empty() { stones.extend(all.feed().stones) }
  stones
}

// The standard boundaries, written out plainly.
fn true_grade(stone: Stone) -> Str {
  if stone.weight < 5_000 { "small" } else if stone.color < 400 { "white" } else { "tinted" }
}

test "an honest parcel reconciles" (stones: Count, average: Average, seed: Int) {
  contents = Tally { stones, weight: stones * average }
  (parcel, records) = sort(contents, contents, seed)
  expect parcel.status() is :reconciled
  expect records.map(record => record.number) == List.filled_by(stones, at => at + 1)
}

test "no stone is given a wrong grade, and only those near a boundary go to review" {
  contents = Tally { stones: 3_000, weight: 1_500 * carat }
  (parcel, records) = sort(contents, contents, 7)
  for at, stone in true_stones(contents, 7) {
    if records[at].tray == "review" {
      expect (stone.weight - 5_000).abs() <= 10 or (stone.color - 400).abs() <= 6
    } else {
      expect records[at].tray == true_grade(stone)
    }
  }

  // Each of the hard cases came up, and a second look settled some of the borderline stones.
  expect parcel.doubles > 0 and parcel.unsettled > 0
  expect 0 < parcel.trays[3].stones < parcel.remeasured
  expect parcel.status() is :reconciled
}

test "a parcel is held if a stone is missing, added or swapped, or if it's empty" (seed: Int) {
  (stones, carats) = each((19, 10), (21, 10), (20, 9), (0, 0))
  label = Tally { stones: 20, weight: 10 * carat }
  (parcel, records) = sort(label, Tally { stones, weight: carats * carat }, seed)
  expect parcel.status() is :held
  expect records.size == stones
}

// Many of these parcels' stones weigh just 0.02 or 40 ct, which are the machine's limits.
test "an honest parcel reconciles with a boundary next to most of its stones" {
  set_time_limit(120s)
  (boundary, stones, carats) = each(
    (210, 5_000, 125),
    (190, 5_000, 125),
    (190, 700, 14),
    (215, 500, 10),
    (399_990, 20_000, 700_000),
    (400_010, 20_000, 700_000),
  )
  label = Tally { stones, weight: carats * carat }
  expect sort(label, label, each(1..=10), split_at(boundary)).0.status() is :reconciled
}

test "a light or heavy parcel is held, even with a boundary next to most of its stones" {
  set_time_limit(120s)
  (boundary, stones, carats, excess, tolerance) = each(
    (190, 5_000, 125, -2_500, 1_500),
    (399_990, 5_000, 175_000, -4_000, 1_500),
    (210, 100_000, 3_000, 20_000, 6_420),
  )
  label = Tally { stones, weight: carats * carat }
  var parcel = sort(label, Tally { stones, weight: label.weight + excess }, 1, split_at(boundary)).0
  expect parcel.status() is :held and parcel.tolerance == tolerance
  expect parcel.release(Moment.epoch()) fails :locked(_)
}

test "ten of the largest parcels average within 0.15 ct of their true weight" {
  set_time_limit(120s)
  (label, boundaries) = (Tally { stones: 100_000, weight: 3_000 * carat }, split_at(each(200, 500)))
  differences = List.filled_by(10, at => sort(label, label, at + 1, boundaries).0.difference())
  expect differences.sum(difference => difference.weight).abs() <= 10 * 1_500
}

test "a parcel that's relabeled after any feed ends as if it had been typed that way" (
  stones: Count,
  average: Average,
  feeds: Count,
  seed: Int,
) {
  contents = Tally { stones, weight: stones * average }
  wrong = Tally { stones: 10 * stones, weight: 10 * stones * average }
  (typed, label) = each((wrong, contents), (contents, wrong))
  var machine = Machine(), records = List<StoneRecord>()
  machine.open("P1", typed, standard(), Hopper(contents, seed))
  for _ in 1..feeds {
    if machine.is_sorting() and machine.feed() is some(record) { records.push(record) }
  }

  machine.relabel("P1", label, "neo", "why", Moment.epoch())
  while machine.is_sorting() {
    if machine.feed() is some(record) { records.push(record) }
  }

  parcel = machine.parcel_named("P1")
  (expected, expected_records) = sort(label, contents, seed)
  expect records == expected_records and parcel.trays == expected.trays
  expect (parcel.tolerance, parcel.difference(), parcel.status())
    == (expected.tolerance, expected.difference(), expected.status())
}

test "a second parcel is refused" {
  one = Tally { stones: 1, weight: carat }
  var machine = Machine()
  machine.open("P1", one, standard(), Hopper(one, 0))
  expect machine.open("P2", one, standard(), Hopper(one, 0)) fails :busy("P1")
}
