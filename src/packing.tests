type Need = Int where 0 <= it <= 3
type Held = Int where 0 <= it <= 14
type Gain = Int where -1 <= it <= 9

fn pack(take needs: List<Int>, gain: Int) -> Pack { Pack { needs, gain: Usd(gain) } }

// Tries every count of every pack, the largest first.
fn slow_best(stock: [Int], packs: [Pack]) -> Plan {
  first = packs.first() else return Plan { gain: 0, counts: [] }
  var best: Plan? = none
  for count in reverse 0..15 {
    left = List.filled_by(stock.size, at => stock[at] - count * first.needs[at])
    if left.any(units => units < 0) or (count > 0 and first.gain <= 0) { continue }
    rest = slow_best(left, packs[1..])
    gain = first.gain * count + rest.gain
    if best is some(found) and found.gain >= gain { continue }
    best = Plan { gain, counts: [count] + rest.counts }
  }

  best else panic("a count of 0 always fits")
}

test "it agrees with trying every count" (held: [Held; 4], drawn: [([Need; 4], Gain); 5]) {
  stock: List<Int> = held.map(units => Int(units))
  packs = drawn
    .filter(((needs, _)) => needs.sum() > 0)
    .map(((needs, gain)) => pack(needs.map(units => Int(units)), gain))
  expect best_counts(stock, packs) == slow_best(stock, packs).counts
}

test "two lesser bundles beat the best one when it blocks them both" {
  expect best_counts([1, 1], [pack([1, 1], 5), pack([1, 0], 3), pack([0, 1], 3)]) == [0, 1, 1]
}

test "the largest quantities get an exact answer" {
  // The threes gain more for each unit, but 99,998 leaves two over, and those make a pair.
  expect best_counts([99_998], [pack([3], 10), pack([2], 6)]) == [33_332, 1]

  // With one over, it's better to break up a three and make two pairs.
  expect best_counts([99_997], [pack([3], 10), pack([2], 6)]) == [33_331, 2]

  triangle = [pack([1, 1, 0], 5), pack([0, 1, 1], 5), pack([1, 0, 1], 5)]
  expect best_counts([99_999, 99_999, 99_999], triangle) == [50_000, 49_999, 49_999]
}

test "a pallet competes with small bundles" {
  packs = [pack([1, 1], 1), pack([5000, 0], 2000), pack([0, 7000], 6001)]
  expect best_counts([99_999, 99_999], packs) == [1999, 19, 14]
}

// Without the bound on hopeless plans, this takes minutes.
test "a dozen tangled bundles are packed in time" {
  packs = List.filled_by(12, at => {
    var needs = List.filled(8, 0)
    for product in [at, at * 3 + 1, at * 5 + at / 8 + 3] { needs[product % 8] += 1 }
    pack(needs, 5 + at * 7 % 16)
  })

  counts = best_counts(List.filled(8, 99_999), packs)

  // The stock covers the counts, and what's left doesn't make another bundle.
  var left = List.filled(8, 99_999)
  for at, each in packs {
    for product, needed in each.needs { left[product] -= counts[at] * needed }
  }

  expect left.all(units => units >= 0) and packs.all(each => each.limit_in(left) == 0)
}
