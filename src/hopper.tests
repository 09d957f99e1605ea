fn all_stones(contents: Tally, seed: Int, returns_doubles: Bool = false) -> List<Stone> {
  var hopper = Hopper(contents, seed), stones = List<Stone>()
  while not hopper.is_empty() {
    load = hopper.feed()
    if returns_doubles and load.stones.size == 2 {
      hopper.put_back(load)
    } else {
      stones.extend(load.stones)
    }
  }

  stones
}

test "the stones add up to the contents, even at the machine's limits" (seed: Int) {
  weight = each(40 * lightest, 40 * lightest + 7, 31 * carat, 40 * heaviest - 7, 40 * heaviest)
  stones = all_stones(Tally { stones: 40, weight }, seed)
  expect stones.size == 40
  expect stones.sum(stone => stone.weight) == weight
  expect stones.all(stone => lightest <= stone.weight <= heaviest)
}

// A stone of another shape would panic as it's made, and jam the machine.
test "stones of any weight have the shape that the proofs rely on" (seed: Int) {
  for weight in lightest..=heaviest by 1_999 {
    stone = all_stones(Tally { stones: 1, weight }, seed)[0]
    expect has_stone_shape(stone.weight, stone.length)
  }
}

test "a seed makes the same stones, whether or not some are put back" (seed: Int) {
  contents = Tally { stones: 100, weight: 80 * carat }
  expect all_stones(contents, seed, returns_doubles: true) == all_stones(contents, seed)
}

test "some feeds are double, but not the one after a load is put back" {
  var hopper = Hopper(Tally { stones: 2_000, weight: 1_000 * carat }, 1), doubles = 0
  while not hopper.is_empty() {
    load = hopper.feed()
    if load.stones.size == 2 {
      doubles += 1
      hopper.put_back(load)
      expect hopper.feed().stones == load.stones[..1]
    }
  }

  expect 30 <= doubles <= 90
}

expect can_hold(Tally { stones: 100_000, weight: 2_000 * carat })
expect not can_hold(Tally { stones: 100_001, weight: 3_000 * carat })
expect not can_hold(Tally { stones: 1, weight: 199 })
expect not can_hold(Tally { stones: 1, weight: 40 * carat + 1 })
