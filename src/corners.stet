// The best counts within some limits, if counts could be fractions. No whole counts can do better,
// which is what lets a search skip most of them.
//
// This is the dual simplex method. It starts from the most of everything, and backs off along the
// edge that loses the least until no limit is broken. Its arithmetic is exact.
import big { Integer }

// What one of each count adds to a sum.
pub type Weights = List<Int>

// The sum with these weights may be `most` at the most.
pub data Limit { weights: Weights, most: Integer }

type Vector = List<Integer>

// The functions below rank counts by `goals`: the higher sum for the first goal that they differ in
// wins. Any two different counts have to differ in one.
pub type Corner {
  limits: List<Limit>,
  point: Vector,  // the counts, times `scale`
  scale: Integer,
  edges: List<Vector>,  // the ways to leave the point, each of which ranks lower
}

// Returns the best corner from none up to `most` of each, or none if the limits leave no room. One
// more of anything has to rank higher.
pub fn best_corner(most: [Int], take limits: List<Limit>, goals: [Weights]) -> Corner? {
  var corner = Corner { limits, point: integers(most), scale: Integer.from_int(1), edges: [] }
  for at, count in most {
    fewer = only(at, -1, most.size)
    corner.edges.push(integers(fewer))
    corner.limits.push(Limit { weights: fewer, most: Integer.from_int(0) })
    corner.limits.push(Limit { weights: only(at, 1, most.size), most: Integer.from_int(count) })
  }

  corner.settled(goals)
}

// Returns the weights that leave out every count but one.
pub fn only(at: Size, weight: Int, size: Size) -> Weights {
  List.filled_by(size, other => if other == at { weight } else { 0 })
}

// Returns none if any count is a fraction.
pub fn Corner.whole_counts(self) -> List<Int>? {
  var counts = List<Int>()
  for scaled in @point {
    division = divide(scaled, @scale)
    if not division.remainder.is_zero() { return none }
    counts.push(division.quotient.to_int() else panic("a count is within its limit"))
  }

  counts
}

// If this sum is a fraction here, returns the best corner where it's rounded down or less, and the
// best where it's rounded up or more. All whole counts are on one side or the other. A side that
// has no room is left out.
pub fn Corner.split(self, weights: Weights, goals: [Weights]) -> List<Corner>? {
  division = divide(sum_of(weights, @point), @scale)
  if division.remainder.is_zero() { return none }
  below = Limit { weights, most: division.quotient }
  above = Limit { weights: weights.map(weight => -weight), most: below.most.add_int(1).neg() }
  [below, above].filter_map(side => Corner { ..self, limits: @limits + [side] }.settled(goals))
}

pub fn Corner.outranks(self, other: Corner, goals: [Weights]) -> Bool {
  ranks_higher(@point, @scale, other.point, other.scale, goals)
}

// Returns roughly what this sum is here, less what it is at the other corner.
pub fn Corner.lead_over(self, other: Corner, weights: Weights) -> F64 {
  lead = sum_of(weights, @point).mul(other.scale).sub(sum_of(weights, other.point).mul(@scale))
  ratio(lead, @scale.mul(other.scale))
}

// Roughly what a step along an edge does to each count, and to one sum.
pub data Step { counts: List<F64>, sum: F64 }

pub fn Corner.steps(self, weights: Weights) -> List<Step> {
  @edges.map(edge => {
    var length = Integer.from_int(0)
    for part in edge { length = length.add(part.abs()) }
    Step {
      counts: edge.map(part => ratio(part, length)),
      sum: ratio(sum_of(weights, edge), length),
    }
  })
}

// Backs off until every limit is kept. Each move ranks lower than the last, so it can't go round in
// circles.
fn Corner.settled(take self, goals: [Weights]) -> Corner? {
  while @worst_breach() is some(breach) {
    reliefs = @edges.map(edge => sum_of(@limits[breach.limit].weights, edge).neg())
    @move_along(try @gentlest_edge(reliefs, goals), reliefs, breach.excess)
  }

  self
}

// The limit at this position is passed by `excess`, which is scaled as the point is.
data Breach { limit: Size, excess: Integer }

fn Corner.worst_breach(self) -> Breach? {
  var worst: Breach? = none
  for at, limit in @limits {
    excess = sum_of(limit.weights, @point).sub(limit.most.mul(@scale))
    if excess.sign() <= 0 { continue }
    if worst is not some(found) or excess.compare(found.excess) > 0 {
      worst = Breach { limit: at, excess }
    }
  }

  worst
}

// `reliefs` has how much each edge takes off a breach. Returns the edge that loses the least for
// that, or none if no edge helps.
fn Corner.gentlest_edge(self, reliefs: Vector, goals: [Weights]) -> Size? {
  var gentlest: Size? = none
  for at, relief in reliefs {
    if relief.sign() <= 0 { continue }
    if gentlest is not some(found)
        or ranks_higher(@edges[at], relief, @edges[found], reliefs[found], goals) {
      gentlest = at
    }
  }

  gentlest
}

// Moves until the breach is gone, and turns the other edges to run along the limit that's reached.
fn Corner.move_along(edit self, chosen: Size, reliefs: Vector, excess: Integer) {
  (edge, scale) = (copy @edges[chosen], reliefs[chosen])
  @point = combined(@point, scale, edge, excess, divisor: @scale)
  for at, relief in reliefs {
    if at != chosen {
      @edges[at] = combined(@edges[at], scale, edge, relief.neg(), divisor: @scale)
    }
  }

  @scale = scale
}

// Every number in a corner is a determinant of its limits' weights, so the division is exact.
fn combined(a: Vector, a_times: Integer, b: Vector, b_times: Integer, divisor: Integer) -> Vector {
  List.filled_by(a.size, at => {
    division = divide(a[at].mul(a_times).add(b[at].mul(b_times)), divisor)
    if not division.remainder.is_zero() { panic("a determinant is a whole number") }
    division.quotient
  })
}

// Compares two vectors, each divided by a scale that's above zero.
fn ranks_higher(
  a: Vector,
  a_scale: Integer,
  b: Vector,
  b_scale: Integer,
  goals: [Weights],
) -> Bool {
  for goal in goals {
    order = sum_of(goal, a).mul(b_scale).compare(sum_of(goal, b).mul(a_scale))
    if order != 0 { return order > 0 }
  }

  false
}

fn sum_of(weights: Weights, vector: Vector) -> Integer {
  var sum = Integer.from_int(0)
  for at, weight in weights {
    if weight != 0 and not vector[at].is_zero() { sum = sum.add(vector[at].mul_int(weight)) }
  }

  sum
}

fn integers(numbers: [Int]) -> Vector { numbers.map(number => Integer.from_int(number)) }

fn divide(number: Integer, scale: Integer) -> big.Division {
  number.div_rem_floor(scale) else panic("a scale is above zero")
}

fn ratio(number: Integer, scale: Integer) -> F64 {
  number.divide_to_float(scale) else panic("it's no more than a sum of weighted counts")
}
