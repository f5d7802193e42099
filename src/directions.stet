// Finds the sums of counts that can take the fewest values in a region, since a search that splits
// on those has the fewest cases to try. This is Lenstra, Lenstra and Lovász's basis reduction.
//
// It only swaps sums and adds multiples of one to another. So if all of its sums are whole numbers,
// so are the counts, whatever the floats do. A poor answer costs time and not money.

// Rounding errors could make the method go round in circles, or its weights grow without end.
const most_rounds = 10_000
const largest_weight = 1 << 30

// A sum moves ahead of another only if it's clearly narrower.
const clear_gain = 0.75

// `widths` has how much the sum changes along each of the region's spans. `novelty` is the part of
// that which the earlier sums don't account for.
data Sum { weights: List<Int>, widths: List<F64>, novelty: List<F64> = [] }

// Returns new weights for as many sums as it's given, roughly from the narrowest. Each of `spans`
// has the change in every count from one side of the region to the other.
pub fn narrowest_first(weightings: [List<Int>], spans: [List<F64>]) -> List<List<Int>> {
  var sums = weightings.map(weights => {
    as_floats = weights.map(weight => F64(weight))
    Sum { weights, widths: spans.map(span => dot(as_floats, span)) }
  })

  var at = 0
  for _ in 0..most_rounds {
    if at == sums.size { break }
    narrow(edit sums[at], sums[..at])
    if at > 0 and sums[at].should_precede(sums[at - 1]) {
      sums.swap(at - 1, at)
      at -= 1
    } else {
      at += 1
    }
  }

  sums.map(sum => sum.weights)
}

// Takes off the whole multiples of the earlier sums that leave this one narrowest.
fn narrow(edit sum: Sum, earlier: [Sum]) {
  for _, other in reverse earlier {
    overlap = overlap_of(sum.widths, other.novelty)
    times = overlap.round().to_int(-largest_weight, largest_weight) else continue
    if times == 0 { continue }
    weights = List.filled_by(sum.weights.size, at => sum.weights[at] - times * other.weights[at])
    if weights.any(weight => weight.abs() > largest_weight) { continue }
    sum.weights = weights
    subtract(edit sum.widths, F64(times), other.widths)
  }

  sum.novelty = sum.widths
  for other in earlier {
    overlap = overlap_of(sum.novelty, other.novelty)
    subtract(edit sum.novelty, overlap, other.novelty)
  }
}

fn Sum.should_precede(self, other: Sum) -> Bool {
  overlap = overlap_of(@widths, other.novelty)
  dot(@novelty, @novelty) < (clear_gain - overlap * overlap) * dot(other.novelty, other.novelty)
}

// Returns the multiple of `other` that comes nearest to `vector`.
fn overlap_of(vector: [F64], other: [F64]) -> F64 {
  square = dot(other, other)
  if square > 0.0 { dot(vector, other) / square } else { 0.0 }
}

fn subtract(edit vector: List<F64>, times: F64, other: [F64]) {
  for at, part in other { vector[at] -= times * part }
}

fn dot(a: [F64], b: [F64]) -> F64 {
  var total = 0.0
  for at, part in a { total += part * b[at] }
  total
}

test "a region that's long and thin is split across its length" {
  // The first count goes up by three for every two of the second.
  found = narrowest_first([[1, 0], [0, 1]], [[3000.0, 2000.0], [0.1, 0.0]])
  expect found[0] == [2, -3] or found[0] == [-2, 3]
}

test "whatever the spans, the counts can be got back from the sums" (spans: [[F64; 2]; 2]) {
  found = narrowest_first([[1, 0], [0, 1]], spans.map(span => copy span[..]))
  expect (found[0][0] * found[1][1] - found[0][1] * found[1][0]).abs() == 1
}
