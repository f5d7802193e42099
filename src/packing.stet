// Chooses how many of each bundle to make, when bundles compete for the same units.
//
// Taking the best bundle first can miss two lesser ones that save more together, and trying every
// count is too slow for a bulk order. So this decides the counts one binary digit at a time, from
// the lowest. Once the ones are decided, the rest are made in pairs, which is the same problem with
// half the stock. Few different stocks can be left at each step, and only the best plan for each is
// kept. A plan is also dropped once it can't catch up with the best. The answer is exact.
import ./money { Usd }
import ./shadow_prices { Resource }

// Floats only judge which plans are hopeless. This is far more than they can be off by.
const rounding_margin = 1.000_000_000_001

// A bundle. `needs` has the units that it takes of each product.
pub data Pack { needs: List<Int>, gain: Usd }

// Something to have as much of as possible, between plans that gain the same: the count of the pack
// at this position, or the units of this product that no pack takes.
pub type Preference = more_of(pack: Size) | left_over(product: Size)

// The units that there are of each product.
type Stock = List<Int>

data Plan { gain: Usd, counts: List<Int> }

// The best plan so far for each stock that can be left.
type Plans = Map<Stock, Plan>

// Returns the counts that gain the most. A tie is settled by the first preference that it differs
// in.
pub fn best_counts(stock: [Int], packs: [Pack], preferences: [Preference]) -> List<Int> {
  require packs.all(pack => pack.needs.size == stock.size)

  ranking = Ranking.new(packs, preferences)
  limits = List.filled_by(packs.size, at => {
    if not ranking.is_worth_making(at, packs[at].gain) { return 0 }
    packs[at].limit_in(stock) else panic("every pack needs something")
  })

  // If there's enough of a product for every pack's limit, it can't affect the choice.
  var contested = List<Size>()
  for product, units in stock {
    var wanted = 0
    for at, pack in packs { wanted += limits[at] * pack.needs[product] }
    if wanted > units { contested.push(product) }
  }

  var counts = List.filled(packs.size, 0)
  for group in rival_groups(packs, contested) {
    problem = Problem.new(
      contested.map(product => stock[product]),
      group.map(at => packs[at].narrowed_to(contested)),
      group.map(at => limits[at]),
      ranking.narrowed_to(group),
    )
    for member, count in problem.solve() { counts[group[member]] = count }
  }

  counts
}

// For each preference in turn, what one of each pack adds to it. Two plans keep their ranking when
// the same packs are added to both, which is what lets the search keep only the better one.
data Ranking { effects: List<List<Int>> }

fn Ranking.new(packs: [Pack], preferences: [Preference]) -> Ranking {
  effects = preferences.map(preference => List.filled_by(packs.size, at => match preference {
    :more_of(pack) => if pack == at { 1 } else { 0 }
    :left_over(product) => -packs[at].needs[product]
  }))

  Ranking { effects }
}

fn Ranking.narrowed_to(self, group: [Size]) -> Ranking {
  narrowed = @effects.map(by_pack => group.map(at => by_pack[at]))
  Ranking { effects: narrowed.filter(by_pack => by_pack.any(effect => effect != 0)) }
}

// A pack that gains nothing is still made if that wins the tie.
fn Ranking.is_worth_making(self, at: Size, gain: Usd) -> Bool {
  if gain != 0 { return gain > 0 }
  @effects.first_where(by_pack => by_pack[at] != 0) is some(by_pack) and by_pack[at] > 0
}

fn Ranking.prefers(self, plan: Plan, other: Plan) -> Bool {
  if plan.gain != other.gain { return plan.gain > other.gain }
  for by_pack in @effects {
    var lead = 0
    for at, effect in by_pack { lead += effect * (plan.counts[at] - other.counts[at]) }
    if lead != 0 { return lead > 0 }
  }

  false
}

// Returns how many of this pack can be made if it has the stock to itself, or none if it needs
// nothing from that stock.
fn Pack.limit_in(self, stock: [Int]) -> Int? {
  var limits = List<Int>()
  for product, needed in @needs {
    if needed > 0 { limits.push(stock[product] / needed) }
  }

  limits.min()
}

fn Pack.narrowed_to(self, products: [Size]) -> Pack {
  Pack { needs: products.map(product => @needs[product]), gain: @gain }
}

// Splits the packs' positions into groups that share no contested product. Searching each by itself
// keeps their possibilities from multiplying.
fn rival_groups(packs: [Pack], contested: [Size]) -> List<List<Size>> {
  var groups: List<List<Size>> = List.filled_by(packs.size, at => [at])
  for product in contested {
    var rivals = List<Size>(), others = List<List<Size>>()
    for group in take groups {
      if group.any(at => packs[at].needs[product] > 0) {
        rivals += group
      } else {
        others.push(group)
      }
    }

    others.push(rivals.sorted())
    groups = others
  }

  groups
}

// One group of rivals, and what's worked out about it before the search.
data Problem {
  stock: Stock,
  packs: List<Pack>,
  digits: List<List<Int>>,  // each pack's largest digit in each place
  ranking: Ranking,

  // No plan gains more than its stock is worth at these prices, plus each pack's surplus over the
  // price of its units. That holds for any prices that aren't negative. Both are in cents.
  prices: List<F64>,
  surpluses: List<F64>,
}

fn Problem.new(
  take stock: Stock,
  take packs: List<Pack>,
  limits: [Int],
  take ranking: Ranking,
) -> Problem {
  digits = List.filled_by(packs.size, at => {
    largest_digits(limits[at], is_kept_by_stock: packs[at].limit_in(stock) == limits[at])
  })

  of_products = List.filled_by(stock.size, product => {
    Resource { uses: packs.map(pack => F64(pack.needs[product])), supply: F64(stock[product]) }
  })

  of_limits = List.filled_by(packs.size, at => {
    uses = List.filled_by(packs.size, other => if other == at { 1.0 } else { 0.0 })
    Resource { uses, supply: F64(value_of(digits[at])) }
  })

  prices = shadow_prices.estimate(
    packs.map(pack => cents(pack.gain)),
    of_products + of_limits,
  )[..stock.size]
  surpluses = packs.map(pack => max(cents(pack.gain) - worth_at(prices, pack.needs), 0.0))
  Problem { stock, packs, digits, ranking, prices, surpluses }
}

// Aims close to the most that could be gained, since a high aim leaves few plans to follow, and
// lowers it until a plan reaches it.
fn Problem.solve(self) -> List<Int> {
  ceiling = worth_at(@prices, @stock) + @surplus_of(@digits.map(digits => value_of(digits)))
  var allowance = 1.0
  loop {
    if @best_reaching(ceiling - allowance) is some(best) { return best.counts }
    allowance *= 2.0
  }
}

// Returns the best plan of all, unless it gains less than this many cents.
fn Problem.best_reaching(self, aim: F64) -> Plan? {
  var plans: Plans = Map()
  plans[@stock] = Plan { gain: 0, counts: List.filled(@packs.size, 0) }
  var undecided = @digits.map(digits => value_of(digits)), lot_prices = copy @prices
  last_users =
    List.filled_by(@stock.size, product => @packs.find_last_where(pack => pack.needs[product] > 0))

  for place in 0..(@digits.map(digits => digits.size).max() else 0) {
    for at in 0..@packs.size {
      digit = @digits[at].get(place) else 0
      for _ in 0..digit { @add_a_lot(edit plans, at, lot: 1 << place) }
      undecided[at] -= digit << place

      // Halving a product as soon as its last pack has had a turn lets plans merge sooner.
      if last_users.has(at) { plans = @halved(plans, product => last_users[product] == at) }
      for product, user in last_users {
        if user == at { lot_prices[product] *= 2.0 }
      }

      surplus = @surplus_of(undecided)
      plans.retain(
        (stock, plan) => (cents(plan.gain) + worth_at(lot_prices, stock) + surplus)
            * rounding_margin
          >= aim
      )
    }
  }

  var best: Plan? = none
  for _, plan in plans {
    if cents(plan.gain) < aim { continue }
    if best is not some(found) or @ranking.prefers(plan, found) { best = plan }
  }

  best
}

fn Problem.surplus_of(self, counts: [Int]) -> F64 { worth_at(@surpluses, counts) }

fn worth_at(prices: [F64], amounts: [Int]) -> F64 {
  var worth = 0.0
  for at, amount in amounts { worth += prices[at] * F64(amount) }
  worth
}

fn cents(amount: Usd) -> F64 { F64(amount.units) }

fn value_of(digits: [Int]) -> Int {
  var value = 0
  for place, digit in digits { value += digit << place }
  value
}

// Returns the largest digit that a count may have in each binary place, from the lowest, so that it
// can be any number up to the limit. A digit of 2 makes them add up to the limit exactly. That
// leaves more plans, so it's avoided if running out of stock will keep the limit anyway.
fn largest_digits(limit: Int, is_kept_by_stock: Bool) -> List<Int> {
  var digits = List<Int>(), left = limit
  while left > 0 {
    digit = if is_kept_by_stock or left % 2 == 1 { 1 } else { 2 }
    digits.push(digit)
    left = (left - digit).ceil_div(2)
  }

  digits
}

// Beside each plan that has the stock for it, adds one that makes `lot` more of this pack. The
// stocks have been halved until they count in lots of that size.
fn Problem.add_a_lot(self, edit plans: Plans, at: Size, lot: Int) {
  pack = @packs[at]
  var grown = List<(Stock, Plan)>()
  for stock, plan in plans {
    left = List.filled_by(stock.size, product => stock[product] - pack.needs[product])
    if left.any(units => units < 0) { continue }
    var counts = copy plan.counts
    counts[at] += lot
    grown.push((left, Plan { gain: plan.gain + pack.gain * lot, counts }))
  }

  for (stock, plan) in take grown { @keep_better(edit plans, stock, plan) }
}

fn Problem.halved(self, take plans: Plans, is_halved: fn(Size) -> Bool) -> Plans {
  var merged: Plans = Map()
  for stock, plan in take plans {
    left =
      List.filled_by(stock.size, product => stock[product] / if is_halved(product) { 2 } else { 1 })
    @keep_better(edit merged, left, plan)
  }

  merged
}

fn Problem.keep_better(self, edit plans: Plans, take stock: Stock, take plan: Plan) {
  if plans.get(stock) is some(kept) and not @ranking.prefers(plan, kept) { return }
  plans[stock] = plan
}
