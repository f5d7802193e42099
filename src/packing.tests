import random

type Need = Int where 0 <= it <= 3
type Held = Int where 0 <= it <= 14
type Gain = Int where -1 <= it <= 9

fn pack(take needs: List<Int>, gain: Int) -> Pack { Pack { needs, gain: Usd(gain) } }

// Returns the best counts when a tie goes to the earlier packs.
fn in_order(stock: [Int], packs: [Pack]) -> List<Int> {
  best_counts(stock, packs, List.filled_by(packs.size, at => Preference.more_of(at)))
}

// Returns every list of counts that the stock covers.
fn all_counts(stock: [Int], packs: [Pack]) -> List<List<Int>> {
  first = packs.first() else return [[]]
  var found = List<List<Int>>(), left = copy stock, count = 0
  while left.all(units => units >= 0) {
    for rest in all_counts(left, packs[1..]) { found.push([count] + rest) }
    for product, needed in first.needs { left[product] -= needed }
    count += 1
  }

  found
}

// The gain in cents, and then how much there is of each preference. The highest is the best.
fn score(counts: [Int], packs: [Pack], preferences: [Preference]) -> List<Int> {
  places = List.filled_by(packs.size, at => at)
  [places.sum(at => counts[at] * packs[at].gain.units)] + preferences.map(preference => {
    match preference {
      :more_of(at) => counts[at]
      :left_over(product) => -places.sum(at => counts[at] * packs[at].needs[product])
    }
  })
}

// Every pack and some of the products, in any order.
fn shuffled_preferences(packs: Size, products: Size, seed: Int) -> List<Preference> {
  var rng = random.new(seed)
  var preferences = List.filled_by(packs, at => Preference.more_of(at))
  for product in 0..products {
    if rng.below(2) == 0 { preferences.push(:left_over(product)) }
  }

  rng.shuffle(edit preferences)
  preferences
}

test "it agrees with trying every count" (
  held: [Held; 4],
  drawn: [([Need; 4], Gain); 5],
  seed: Int,
) {
  stock: List<Int> = held.map(units => Int(units))
  packs = drawn
    .filter(((needs, _)) => needs.sum() > 0)
    .map(((needs, gain)) => pack(needs.map(units => Int(units)), gain))
  preferences = shuffled_preferences(packs.size, stock.size, seed)
  expect best_counts(stock, packs, preferences)
    == all_counts(stock, packs).max_by(counts => score(counts, packs, preferences))
}

test "a pack that gains nothing is made only if it's preferred to the units that it takes" {
  packs = [pack([1, 1], 0)]
  expect best_counts([3, 2], packs, [:more_of(0), :left_over(0)]) == [2]
  expect best_counts([3, 2], packs, [:left_over(0), :more_of(0)]) == [0]
}

test "two lesser bundles beat the best one when it blocks them both" {
  expect in_order([1, 1], [pack([1, 1], 5), pack([1, 0], 3), pack([0, 1], 3)]) == [0, 1, 1]
}

test "the largest quantities get an exact answer" {
  // The threes gain more for each unit, but 99,998 leaves two over, and those make a pair.
  expect in_order([99_998], [pack([3], 10), pack([2], 6)]) == [33_332, 1]

  // With one over, it's better to break up a three and make two pairs.
  expect in_order([99_997], [pack([3], 10), pack([2], 6)]) == [33_331, 2]

  triangle = [pack([1, 1, 0], 5), pack([0, 1, 1], 5), pack([1, 0, 1], 5)]
  expect in_order([99_999, 99_999, 99_999], triangle) == [50_000, 49_999, 49_999]
}

test "a pallet competes with small bundles" {
  packs = [pack([1, 1], 1), pack([5000, 0], 2000), pack([0, 7000], 6001)]
  expect in_order([99_999, 99_999], packs) == [1999, 19, 14]
}

test "a dozen tangled bundles are packed in time" {
  packs = List.filled_by(12, at => {
    var needs = List.filled(8, 0)
    for product in [at, at * 3 + 1, at * 5 + at / 8 + 3] { needs[product % 8] += 1 }
    pack(needs, 5 + at * 7 % 16)
  })

  counts = in_order(List.filled(8, 99_999), packs)

  // The stock covers the counts, and what's left doesn't make another bundle.
  var left = List.filled(8, 99_999)
  for at, each in packs {
    for product, needed in each.needs { left[product] -= counts[at] * needed }
  }

  expect left.all(units => units >= 0) and packs.all(each => each.most_from(left) == 0)
}

// The tests below reach the largest quantities and prices. They draw their numbers from a seed,
// since generated ones lean toward the small.

data Case { stock: List<Int>, packs: List<Pack>, preferences: List<Preference> }

// Each product has a hidden worth, of up to $1,000,000, and a pack gains about what its units are
// worth. Such close calls are the ones that a wrong bound would spoil.
fn close_case(most_units: [Int], pack_count: Size, seed: Int) -> Case {
  var rng = random.new(seed)
  most_cents = [3, 1000, 100_000_000][rng.below(3)]
  most_needed = [2, 3, 7][rng.below(3)]
  cents_off = [1, 3, 1000, most_cents][rng.below(4)]
  worths = most_units.map(_ => 1 + rng.below(most_cents))
  packs = List.filled_by(pack_count, _ => {
    var needs = most_units.map(_ => Int(rng.below(most_needed + 1)))
    if needs.sum() == 0 { needs[rng.below(needs.size)] = 1 }
    var cents = -rng.below(cents_off)
    for product, needed in needs { cents += needed * worths[product] }
    Pack { needs, gain: Usd.units(cents) }
  })

  stock = most_units.map(most => most - rng.below(most / 2 + 1))
  Case { stock, packs, preferences: shuffled_preferences(pack_count, stock.size, seed) }
}

fn Case.solved(self) -> List<Int> { best_counts(@stock, @packs, @preferences) }

fn Case.covers(self, counts: [Int]) -> Bool {
  var left = copy @stock
  for at, each in @packs {
    for product, needed in each.needs { left[product] -= counts[at] * needed }
  }

  counts.all(count => count >= 0) and left.all(units => units >= 0)
}

// Returns the best gain, and the most of the first preference that goes with it. It fills in a
// table of those for every smaller stock of two products, with no floats and no binary places.
fn Case.best_by_table(self) -> (Int, Int) {
  width = @stock[0] + 1
  var best = List.filled(width * (@stock[1] + 1), (0, 0))
  for at, each in @packs {
    one = score(
      List.filled_by(@packs.size, other => if other == at { 1 } else { 0 }),
      @packs,
      @preferences,
    )
    for y in each.needs[1]..=@stock[1] {
      for x in each.needs[0]..=@stock[0] {
        (gain, preferred) = best[(y - each.needs[1]) * width + x - each.needs[0]]
        with_one_more = (gain + one[0], preferred + one[1])
        if with_one_more > best[y * width + x] { best[y * width + x] = with_one_more }
      }
    }
  }

  best[best.size - 1]
}

test "it agrees with a table of every smaller stock" (seed: Int) {
  most_units = [[99_999, 0], [99_999, 2], [3000, 30], [300, 300]][seed.floor_mod(4)]
  var drawn = close_case(most_units, 6, seed)

  // With so little of the second product, most packs have to do without it.
  if most_units[1] < 3 {
    for edit each in drawn.packs[2..] {
      if each.needs[0] > 0 { each.needs[1] = 0 }
    }
  }

  counts = best_counts(drawn.stock, drawn.packs, drawn.preferences)
  found = score(counts, drawn.packs, drawn.preferences)
  expect drawn.covers(counts) and (found[0], found[1]) == drawn.best_by_table()
}

// Gives each pack a product of its own as well, with this many units.
fn Case.limited_to(self, limits: [Int]) -> Case {
  packs = List.filled_by(@packs.size, at => {
    own = List.filled_by(@packs.size, other => if other == at { 1 } else { 0 })
    Pack { ..@packs[at], needs: @packs[at].needs + own }
  })

  Case { ..self, stock: @stock + limits, packs }
}

// The best counts so far, for each stock that can be left.
type Plans = Map<List<Int>, List<Int>>

fn Case.keep_better(self, edit plans: Plans, take left: List<Int>, take counts: List<Int>) {
  if plans.get(left) is some(kept)
      and score(kept, @packs, @preferences) >= score(counts, @packs, @preferences) {
    return
  }

  plans[left] = counts
}

// Decides the counts one binary digit at a time, from the lowest. Once the ones are decided, the
// rest are made in pairs, which is the same problem with half the stock. It uses no fractions or
// bounds.
fn Case.best_by_digits(self) -> List<Int>? {
  var plans = Map.of_pairs([(copy @stock, List.filled(@packs.size, 0))])
  for place in 0..17 {
    for at, each in @packs {
      var next: Plans = Map()
      is_done_with = List.filled_by(@stock.size, product => {
        @packs.find_last_where(other => other.needs[product] > 0) == at
      })

      for stock, counts in plans {
        for digit in 0..=1 {
          var left = copy stock, more = copy counts
          for product, needed in each.needs { left[product] -= digit * needed }
          if left.any(units => units < 0) { continue }
          for product, is_done in is_done_with {
            if is_done { left[product] /= 2 }
          }

          more[at] += digit << place
          @keep_better(edit next, left, more)
        }
      }

      plans = next
    }
  }

  plans.values().max_by(counts => score(counts, @packs, @preferences))
}

test "it agrees with deciding the counts a binary digit at a time" (
  seed: Int,
  held_back: [Bool; 4],
) {
  drawn = close_case([99_999, 99_999, 99_999], 4, seed)
  limits = List.filled_by(4, at => {
    limit = drawn.packs[at].most_from(drawn.stock)
    if held_back[at] { limit / (2 + at) } else { limit }
  })

  whole = drawn.limited_to(limits)
  expect whole.solved() == whole.best_by_digits() and whole.covers(whole.solved())
}

// No plan can gain more than the whole stock is worth, and this stock is made so that one does.
test "it finds a perfect plan that's hidden among packs that are a few cents worse" (seed: Int) {
  var rng = random.new(seed), stock = List.filled(6, 0), packs = List<Pack>(), most_gain = 0
  worths = stock.map(_ => 1 + rng.below(100_000_000))
  for at in 0..9 {
    var needs = List.filled(6, 0), cents = 0
    for _ in 0..3 {
      product = rng.below(6)
      needs[product] += 1
      cents += worths[product]
    }

    if at < 4 {
      count = rng.below(8333)
      for product, needed in needs { stock[product] += count * needed }
      most_gain += count * cents
    } else {
      cents -= 1 + rng.below(5)
    }

    packs.push(Pack { needs, gain: Usd.units(cents) })
  }

  rng.shuffle(edit packs)
  counts = in_order(stock, packs)
  expect Case { stock, packs, preferences: [] }.covers(counts)
  expect score(counts, packs, []) == [most_gain]
}

fn tenth_off(needs: [Int], dollars_each: [Int]) -> Pack {
  var cents = 0
  for product, needed in needs { cents += needed * dollars_each[product] * 10 }
  Pack { needs: copy needs, gain: Usd.units(cents) }
}

test "eight bundles that are sold by the case, each at a tenth off, are packed in time" {
  packs = [
    [48, 6, 0, 100, 0],
    [100, 24, 24, 0, 0],
    [12, 0, 6, 0, 0],
    [24, 24, 24, 0, 0],
    [0, 0, 100, 0, 48],
    [0, 48, 0, 0, 24],
    [0, 0, 24, 0, 6],
    [0, 100, 0, 24, 48],
  ].map(needs => tenth_off(needs, [20, 24, 11, 51, 30]))
  expect in_order([720, 731, 582, 619, 656], packs) == [6, 2, 18, 0, 4, 13, 1, 0]
}

test "so are six of them, at the largest quantities" {
  packs = [
    [48, 0, 24, 0, 6],
    [0, 100, 0, 100, 0],
    [48, 100, 0, 12, 0],
    [100, 6, 0, 0, 0],
    [100, 48, 48, 0, 0],
    [6, 0, 0, 6, 24],
  ].map(needs => tenth_off(needs, [20, 42, 39, 13, 28]))
  expect in_order([58_909, 82_431, 64_219, 66_906, 94_041], packs) == [5, 393, 341, 0, 188, 3916]
}

table Range    | bundles: Size | products: Size | sizes: List<Int> {
  single_items | 20            | 10             | [1, 1, 1, 2]
  cases        | 10            | 6              | [6, 12, 24, 48, 100]
  pallets      | 6             | 5              | [35, 120, 144, 250, 1001]
}

type Policy = same_percentage | same_amount | each_its_own

// Bundles of two or three products, priced as a shop would price them.
fn shop_case(range: Range, policy: Policy, most_units: Int, seed: Int) -> Case {
  var rng = random.new(seed)
  dollars_each = List.filled_by(range.products, _ => 5 + rng.below(56))
  packs = List.filled_by(range.bundles, _ => {
    var needs = List.filled(range.products, 0)
    for _ in 0..2 + rng.below(2) {
      needs[rng.below(needs.size)] = range.sizes[rng.below(range.sizes.size)]
    }

    even = tenth_off(needs, dollars_each)
    match policy {
      :same_percentage => even
      :same_amount => pack(needs, 4)
      :each_its_own => Pack { needs, gain: even.gain + Usd.units(rng.below(even.gain.units)) }
    }
  })

  stock = dollars_each.map(_ => most_units - rng.below(most_units / 2))
  Case { stock, packs, preferences: shuffled_preferences(packs.size, stock.size, seed) }
}

// The same question, with its packs and its products listed from the other end.
fn Case.reversed(self) -> Case {
  Case {
    stock: @stock.reversed(),
    packs: @packs.reversed().map(each => Pack { ..each, needs: each.needs.reversed() }),
    preferences: @preferences.map(preference => match preference {
      :more_of(at) => Preference.more_of(@packs.size - 1 - at)
      :left_over(product) => Preference.left_over(@stock.size - 1 - product)
    }),
  }
}

// A search that's too slow for a clerk runs into the test's time limit.
test "any shop's bundles are packed in time, and the same way however they're listed" (seed: Int) {
  drawn = shop_case(each(Range.all), each(Policy.all), each(20, 1000, 99_999), seed)
  counts = drawn.solved()
  expect drawn.covers(counts) and drawn.reversed().solved() == counts.reversed()
}
