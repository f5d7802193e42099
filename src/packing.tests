import random

type Need = Int where 0 <= it <= 3
type Held = Int where 0 <= it <= 14
type Gain = Int where -1 <= it <= 9

fn pack(take needs: List<Int>, gain: Int) -> Pack { Pack { needs, gain: Usd(gain) } }

// Returns the best counts when a tie goes to the earlier packs.
fn in_order(stock: [Int], packs: [Pack]) -> List<Int> {
  best_counts(stock, packs, List.filled_by(packs.size, at => Preference.more_of(at)))
}

// Returns every list of counts that the stock covers.
fn all_counts(stock: [Int], packs: [Pack]) -> List<List<Int>> {
  first = packs.first() else return [[]]
  var found = List<List<Int>>(), left = copy stock, count = 0
  while left.all(units => units >= 0) {
    for rest in all_counts(left, packs[1..]) { found.push([count] + rest) }
    for product, needed in first.needs { left[product] -= needed }
    count += 1
  }

  found
}

// The gain in cents, and then how much there is of each preference. The highest is the best.
fn score(counts: [Int], packs: [Pack], preferences: [Preference]) -> List<Int> {
  places = List.filled_by(packs.size, at => at)
  [places.sum(at => counts[at] * packs[at].gain.units)] + preferences.map(preference => {
    match preference {
      :more_of(at) => counts[at]
      :left_over(product) => -places.sum(at => counts[at] * packs[at].needs[product])
    }
  })
}

// Every pack and some of the products, in any order.
fn shuffled_preferences(packs: Size, products: Size, seed: Int) -> List<Preference> {
  var rng = random.new(seed)
  var preferences = List.filled_by(packs, at => Preference.more_of(at))
  for product in 0..products {
    if rng.below(2) == 0 { preferences.push(:left_over(product)) }
  }

  rng.shuffle(edit preferences)
  preferences
}

test "it agrees with trying every count" (
  held: [Held; 4],
  drawn: [([Need; 4], Gain); 5],
  seed: Int,
) {
  stock: List<Int> = held.map(units => Int(units))
  packs = drawn
    .filter(((needs, _)) => needs.sum() > 0)
    .map(((needs, gain)) => pack(needs.map(units => Int(units)), gain))
  preferences = shuffled_preferences(packs.size, stock.size, seed)
  expect best_counts(stock, packs, preferences)
    == all_counts(stock, packs).max_by(counts => score(counts, packs, preferences))
}

test "a pack that gains nothing is made only if it's preferred to the units that it takes" {
  packs = [pack([1, 1], 0)]
  expect best_counts([3, 2], packs, [:more_of(0), :left_over(0)]) == [2]
  expect best_counts([3, 2], packs, [:left_over(0), :more_of(0)]) == [0]
}

test "two lesser bundles beat the best one when it blocks them both" {
  expect in_order([1, 1], [pack([1, 1], 5), pack([1, 0], 3), pack([0, 1], 3)]) == [0, 1, 1]
}

test "the largest quantities get an exact answer" {
  // The threes gain more for each unit, but 99,998 leaves two over, and those make a pair.
  expect in_order([99_998], [pack([3], 10), pack([2], 6)]) == [33_332, 1]

  // With one over, it's better to break up a three and make two pairs.
  expect in_order([99_997], [pack([3], 10), pack([2], 6)]) == [33_331, 2]

  triangle = [pack([1, 1, 0], 5), pack([0, 1, 1], 5), pack([1, 0, 1], 5)]
  expect in_order([99_999, 99_999, 99_999], triangle) == [50_000, 49_999, 49_999]
}

test "a pallet competes with small bundles" {
  packs = [pack([1, 1], 1), pack([5000, 0], 2000), pack([0, 7000], 6001)]
  expect in_order([99_999, 99_999], packs) == [1999, 19, 14]
}

// Without the bound on hopeless plans, this takes minutes.
test "a dozen tangled bundles are packed in time" {
  packs = List.filled_by(12, at => {
    var needs = List.filled(8, 0)
    for product in [at, at * 3 + 1, at * 5 + at / 8 + 3] { needs[product % 8] += 1 }
    pack(needs, 5 + at * 7 % 16)
  })

  counts = in_order(List.filled(8, 99_999), packs)

  // The stock covers the counts, and what's left doesn't make another bundle.
  var left = List.filled(8, 99_999)
  for at, each in packs {
    for product, needed in each.needs { left[product] -= counts[at] * needed }
  }

  expect left.all(units => units >= 0) and packs.all(each => each.limit_in(left) == 0)
}
