// The made-up stones that wait to be fed. They aren't stored: each is worked out from the seed and
// from what's left, so that together they weigh exactly what the parcel holds.
import random
import server/store
import ./units { carat, Color, color_range, Tally, Weight }

// These limits are this machine's choices. Two of the heaviest stones still fit on the balance.
const max_stones = 100_000
const lightest = carat / 50
const heaviest = 40 * carat

const double_feed_chance = 0.03

// A round stone of one carat is this many micrometers across.
pub const one_carat_length = 4_770

// The cubes of the shortest and longest that a stone of one carat can be.
const shortest_cubed = 4_500.pow(3)
const longest_cubed = 5_500.pow(3)

// What a stone is really like, with its length in micrometers. The machine only sees this through
// its instruments.
pub data Stone { weight: Weight, color: Color, length: Int }
  where 0 <= color < color_range and has_stone_shape(weight, length)

// Whether a stone of this shape would be 4.5 to 5.5 mm long at one carat. Telling two stones from
// one relies on it. A length comes from a cube root, which proofs can't follow, so this is checked
// as each stone is made.
fn has_stone_shape(weight: Weight, length: Int) -> Bool {
  lightest <= weight <= heaviest
    and 0 < length <= 20_000
    and shortest_cubed * weight <= length * length * length * carat <= longest_cubed * weight
}

// What drops onto the pan in one feed, and a seed for the instruments' errors in measuring it.
pub data Load { stones: List<Stone>, noise_seed: u64 }

// Whether this is one stone, or two of which neither has over ten times the other's weight.
pub spec fn Load.is_sieved(self) -> Bool {
  @stones.size == 1
    or (@stones.size == 2
      and @stones[0].weight <= 10 * @stones[1].weight
      and @stones[1].weight <= 10 * @stones[0].weight)
}

pub fn can_hold(contents: Tally) -> Bool {
  0 <= contents.stones <= max_stones
    and contents.stones * lightest <= contents.weight <= contents.stones * heaviest
}

pub type Hopper {
  pub readonly left: Tally,
  seed: Int,
  feeds: Int = 0,
  is_slowed: Bool = false,  // After a load comes back, the next feed is too gentle to take two.
} where can_hold(left)

pub Hopper is store.Row

pub fn Hopper.new(contents: Tally, seed: Int) -> Hopper {
  require can_hold(contents)

  Hopper { left: contents, seed }
}

pub fn Hopper.is_empty(self) -> Bool { @left.stones == 0 }

// Drops the next stone, and now and then the one behind it too.
pub fn Hopper.feed(edit self) -> Load {
  require not @is_empty()
  claim result.is_sieved()
  claim @left.stones + result.stones.size == old @left.stones
  claim @left.weight + result.stones.sum(stone => stone.weight) == old @left.weight

  // Feeds use the seed's odd streams, and stones use the even ones.
  var rng = random.stream(@seed, 2 * @feeds + 1)
  spec at_first = @left
  var stones: List<Stone> = [@take_stone()]
  if not @is_empty() and not @is_slowed and rng.chance(double_feed_chance) {
    spec at_second = @left
    stones.push(@take_stone())
    proof neighbors_are_alike(at_first, at_second, stones[0].weight, stones[1].weight)
  }

  @feeds += 1
  @is_slowed = false
  Load { stones, noise_seed: rng.next() }
}

// Returns the latest load, whose stones will be the next to be fed.
pub fn Hopper.put_back(edit self, load: Load) {
  @left = Tally {
    stones: @left.stones + load.stones.size,
    weight: @left.weight + load.stones.sum(stone => stone.weight),
  }

  @is_slowed = true
}

fn Hopper.take_stone(edit self) -> Stone {
  claim @left.stones == old @left.stones - 1 and @left.weight == old @left.weight - result.weight
  claim is_near_average(result.weight, old @left)

  var rng = random.stream(@seed, 2 * @left.stones)

  // A parcel has been sieved, so its stones are of a similar size. Each also has to leave a weight
  // that the others can make up.
  average = @left.weight / @left.stones
  others = @left.stones - 1
  weight = rng.between(average * 3 / 10, average * 17 / 10).clamp(
    max(lightest, @left.weight - others * heaviest),
    min(heaviest, @left.weight - others * lightest),
  )
  @left = Tally { stones: others, weight: @left.weight - weight }

  elongation = 0.95 + 0.2 * rng.float()
  length = F64(one_carat_length) * (F64(weight) / F64(carat)).cbrt() * elongation
  Stone {
    weight,
    color: rng.between(10, 490) + rng.between(10, 490),  // Middling tints are the most common.
    length: length.to_int() else panic("a stone's weight is within the balance's range"),
  }
}

spec fn is_near_average(weight: Int, all: Tally) -> Bool {
  all.stones > 0 and all.weight / all.stones * 3 / 10 <= weight <= all.weight / all.stones * 17 / 10
}

// Taking one stone can't move the average far, so the next is of a similar weight.
proof fn neighbors_are_alike(before: Tally, after: Tally, first: Int, second: Int) {
  require after.stones == before.stones - 1, after.weight == before.weight - first
  require is_near_average(first, before), is_near_average(second, after)
  require first >= lightest, second >= lightest, after.stones > 1 or second == after.weight
  claim first <= 10 * second and second <= 10 * first
}
