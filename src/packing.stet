// Chooses how many of each bundle to make, when bundles compete for the same units.
//
// Taking the best bundle first can miss two lesser ones that save more together, and trying every
// count is too slow for a bulk order. So this decides the counts one binary digit at a time, from
// the lowest. Once the ones are decided, the rest are made in pairs, which is the same problem with
// half the stock. Few different stocks can be left at each step, and only the best plan for each is
// kept. The answer is exact. The work grows slowly with the quantities, but steeply with the number
// of products that one group of bundles competes for.
import ./money { Usd }

// A bundle. `needs` has the units that it takes of each product.
pub data Pack { needs: List<Int>, gain: Usd }

// The units that there are of each product.
type Stock = List<Int>

data Plan { gain: Usd, counts: List<Int> }

// The best plan so far for each stock that can be left.
type Plans = Map<Stock, Plan>

// Returns the counts that gain the most. A tie goes to the earlier packs.
pub fn best_counts(stock: [Int], packs: [Pack]) -> List<Int> {
  require packs.all(pack => pack.needs.size == stock.size)

  limits = packs.map(pack => pack.limit_in(stock) else panic("every pack needs something"))

  // If there's enough of a product for every pack's limit, it can't affect the choice.
  var contested = List<Size>()
  for product, units in stock {
    var wanted = 0
    for at, pack in packs { wanted += limits[at] * pack.needs[product] }
    if wanted > units { contested.push(product) }
  }

  var counts = List.filled(packs.size, 0)
  for group in rival_groups(packs, contested) {
    chosen = search(
      contested.map(product => stock[product]),
      group.map(at => packs[at].narrowed_to(contested)),
      group.map(at => limits[at]),
    )
    for member, at in group { counts[at] = chosen[member] }
  }

  counts
}

// Returns how many of this pack are worth making if it has the stock to itself, or none if it needs
// nothing from that stock.
fn Pack.limit_in(self, stock: [Int]) -> Int? {
  if @gain <= 0 { return 0 }
  var limits = List<Int>()
  for product, needed in @needs {
    if needed > 0 { limits.push(stock[product] / needed) }
  }

  limits.min()
}

fn Pack.narrowed_to(self, products: [Size]) -> Pack {
  Pack { needs: products.map(product => @needs[product]), gain: @gain }
}

// Splits the packs' positions into groups that share no contested product. Searching each by itself
// keeps their possibilities from multiplying.
fn rival_groups(packs: [Pack], contested: [Size]) -> List<List<Size>> {
  var groups: List<List<Size>> = List.filled_by(packs.size, at => [at])
  for product in contested {
    var rivals = List<Size>(), others = List<List<Size>>()
    for group in take groups {
      if group.any(at => packs[at].needs[product] > 0) {
        rivals += group
      } else {
        others.push(group)
      }
    }

    others.push(rivals.sorted())
    groups = others
  }

  groups
}

fn search(stock: Stock, packs: [Pack], limits: [Int]) -> List<Int> {
  var plans: Plans = Map()
  plans[stock] = Plan { gain: 0, counts: List.filled(packs.size, 0) }
  digits = List.filled_by(packs.size, at => {
    largest_digits(limits[at], is_kept_by_stock: packs[at].limit_in(stock) == limits[at])
  })

  last_users =
    List.filled_by(stock.size, product => packs.find_last_where(pack => pack.needs[product] > 0))

  for place in 0..(digits.map(each => each.size).max() else 0) {
    for at, pack in packs {
      for _ in 0..(digits[at].get(place) else 0) {
        add_a_lot(edit plans, pack, at, lot: 1 << place)
      }

      // Halving a product as soon as its last pack has had a turn lets plans merge sooner.
      if last_users.has(at) { plans = halved(plans, product => last_users[product] == at) }
    }
  }

  finished = plans.values()
  best = finished.max_by(plan => plan.rank()) else panic("making nothing is always a plan")
  best.counts
}

// Returns the largest digit that a count may have in each binary place, from the lowest, so that it
// can be any number up to the limit. A digit of 2 makes them add up to the limit exactly. That
// leaves more plans, so it's avoided if running out of stock will keep the limit anyway.
fn largest_digits(limit: Int, is_kept_by_stock: Bool) -> List<Int> {
  var digits = List<Int>(), left = limit
  while left > 0 {
    digit = if is_kept_by_stock or left % 2 == 1 { 1 } else { 2 }
    digits.push(digit)
    left = (left - digit).ceil_div(2)
  }

  digits
}

// Beside each plan that has the stock for it, adds one that makes `lot` more of this pack. The
// stocks have been halved until they count in lots of that size.
fn add_a_lot(edit plans: Plans, pack: Pack, at: Size, lot: Int) {
  var grown = List<(Stock, Plan)>()
  for stock, plan in plans {
    left = List.filled_by(stock.size, product => stock[product] - pack.needs[product])
    if left.any(units => units < 0) { continue }
    var counts = copy plan.counts
    counts[at] += lot
    grown.push((left, Plan { gain: plan.gain + pack.gain * lot, counts }))
  }

  for (stock, plan) in take grown { keep_better(edit plans, stock, plan) }
}

fn halved(plans: Plans, is_halved: fn(Size) -> Bool) -> Plans {
  var merged: Plans = Map()
  for stock, plan in plans {
    left =
      List.filled_by(stock.size, product => stock[product] / if is_halved(product) { 2 } else { 1 })
    keep_better(edit merged, left, plan)
  }

  merged
}

fn keep_better(edit plans: Plans, take stock: Stock, plan: Plan) {
  if plans.get(stock) is some(kept) and kept.rank() >= plan.rank() { return }
  plans[stock] = plan
}

fn Plan.rank(self) -> (Usd, [Int]) { (@gain, @counts[..]) }
