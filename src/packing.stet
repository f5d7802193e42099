// Chooses how many of each bundle to make, when bundles compete for the same units.
//
// Taking the best bundle first can miss two lesser ones that save more together, and trying every
// count is too slow for a bulk order. So this finds the best counts that fractions would allow. If
// they aren't whole, it splits the possibilities in two, and does the same with each half. A half
// is dropped once even fractions can't beat the best plan so far. The answer is exact, since floats
// only choose where to split.
import big { Integer }
import ./corners { Corner, Limit, Weights, best_corner, only }
import ./directions { narrowest_first }
import ./money { Usd }

// A bundle. `needs` has the units that it takes of each product.
pub data Pack { needs: List<Int>, gain: Usd }

// Something to have as much of as possible, between plans that gain the same: the count of the pack
// at this position, or the units of this product that no pack takes.
pub type Preference = more_of(pack: Size) | left_over(product: Size)

// Returns the counts that gain the most. A tie is settled by the first preference that it differs
// in.
pub fn best_counts(stock: [Int], packs: [Pack], preferences: [Preference]) -> List<Int> {
  require packs.all(pack => pack.needs.size == stock.size)

  goals = goals_for(packs, preferences)
  most = List.filled_by(packs.size, at => {
    if is_worth_making(at, goals) { packs[at].most_from(stock) } else { 0 }
  })

  // If there's enough of a product for the most of every pack, it can't affect the choice.
  var contested = List<Size>()
  for product, units in stock {
    var wanted = 0
    for at, pack in packs { wanted += most[at] * pack.needs[product] }
    if wanted > units { contested.push(product) }
  }

  var counts = List.filled(packs.size, 0)
  for group in rival_groups(packs, most, contested) {
    limits = contested.map(product => Limit {
      weights: group.map(at => packs[at].needs[product]),
      most: Integer.from_int(stock[product]),
    })

    found = search(group.map(at => most[at]), limits, narrowed_to(group, goals))
    for member, count in found { counts[group[member]] = count }
  }

  counts
}

// Returns what one of each pack adds to the gain, and then to each preference. The counts
// themselves come last, so that no two plans tie.
fn goals_for(packs: [Pack], preferences: [Preference]) -> List<Weights> {
  preferred = preferences.map(preference => match preference {
    :more_of(at) => only(at, 1, packs.size)
    :left_over(product) => packs.map(pack => -pack.needs[product])
  })

  [packs.map(pack => pack.gain.units)] + preferred + each_count(packs.size)
}

fn each_count(size: Size) -> List<Weights> { List.filled_by(size, at => only(at, 1, size)) }

fn narrowed_to(group: [Size], goals: [Weights]) -> List<Weights> {
  narrowed = goals.map(goal => group.map(at => goal[at]))
  narrowed.filter(goal => goal.any(weight => weight != 0))
}

// A pack that gains nothing is still made if that wins the tie.
fn is_worth_making(at: Size, goals: [Weights]) -> Bool {
  deciding = goals.first_where(goal => goal[at] != 0) else panic("its own count is a goal")
  deciding[at] > 0
}

// Returns how many of this pack can be made if it has the stock to itself.
fn Pack.most_from(self, stock: [Int]) -> Int {
  var limits = List<Int>()
  for product, needed in @needs {
    if needed > 0 { limits.push(stock[product] / needed) }
  }

  limits.min() else panic("every pack needs something")
}

// Splits the positions of the packs that may be made into groups that share no contested product.
// Searching each by itself keeps their possibilities from multiplying.
fn rival_groups(packs: [Pack], most: [Int], contested: [Size]) -> List<List<Size>> {
  var groups = List<List<Size>>()
  for at, count in most {
    if count > 0 { groups.push([at]) }
  }

  for product in contested {
    var rivals = List<Size>(), others = List<List<Size>>()
    for group in take groups {
      if group.any(at => packs[at].needs[product] > 0) {
        rivals += group
      } else {
        others.push(group)
      }
    }

    others.push(rivals.sorted())
    groups = others
  }

  groups
}

// Some possibilities that are still to be searched. `sums` suited the part that they came from, so
// they need little work to suit these.
data Part { corner: Corner, sums: List<Weights> }

// Returns the best whole counts for one group of rivals.
fn search(most: [Int], take limits: List<Limit>, goals: [Weights]) -> List<Int> {
  whole = best_corner(most, limits, goals) else panic("making nothing keeps every limit")
  var parts: List<Part> = [Part { corner: whole, sums: each_count(most.size) }]
  var best: Corner? = none
  while parts.pop() is some(part) {
    if best is some(found) and not part.corner.outranks(found, goals) { continue }
    if part.corner.whole_counts() is not none {
      best = part.corner
      continue
    }

    sums = narrowest_first(part.sums, spans(part.corner, best, most, goals[0]))
    var halves = split_on_first_fraction(part.corner, sums, goals)

    // The more promising half goes on top, since a good plan rules out more of the rest.
    halves.sort_with((a, b) => b.outranks(a, goals))
    for corner in take halves { parts.push(Part { corner, sums }) }
  }

  best?.whole_counts() else panic("making nothing is a plan")
}

fn split_on_first_fraction(corner: Corner, sums: [Weights], goals: [Weights]) -> List<Corner> {
  for weights in sums {
    if corner.split(weights, goals) is some(halves) { return halves }
  }

  panic("if all the sums are whole, so are the counts")
}

// Estimates how far each edge goes before it leaves the counts' range, or falls behind the best
// plan.
fn spans(corner: Corner, best: Corner?, most: [Int], gains: Weights) -> List<List<F64>> {
  lead = best.map(found => corner.lead_over(found, gains)) else F64.infinity()
  corner.steps(gains).map(step => {
    var fraction_used = step.sum.abs() / (lead + 1.0)
    for at, change in step.counts { fraction_used += change.abs() / F64(most[at] + 1) }
    step.counts.map(change => change / fraction_used)
  })
}
