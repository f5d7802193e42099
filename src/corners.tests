type Weight = Int where -3 <= it <= 6
type Most = Int where -2 <= it <= 20
type Gain = Int where 1 <= it <= 9

fn limit(take weights: Weights, most: Int) -> Limit {
  Limit { weights, most: Integer.from_int(most) }
}

// The gains come first, and then the counts in order.
fn goals_for(gains: Weights) -> List<Weights> {
  [gains] + List.filled_by(gains.size, at => only(at, 1, gains.size))
}

test "the best corner may be a fraction, and splitting it leads to whole counts" {
  goals = goals_for([5, 4])
  corner =
    best_corner([9, 9], [limit([6, 4], 24), limit([1, 2], 6)], goals) else panic("there's room")

  // It's at 3 and 1.5.
  expect corner.whole_counts() is none and corner.split([1, 0], goals) is none
  sides = corner.split([0, 1], goals) else panic("1.5 is a fraction")
  [below, above] = sides else panic("both sides have room")
  expect below.whole_counts() is none and above.whole_counts() == [2, 2]
  expect below.outranks(above, goals) and corner.lead_over(above, [5, 4]) == 3.0
}

test "a tie goes to the next goal" {
  expect best_corner([9, 9], [limit([1, 1], 5)], [[1, 1], [0, 1]])?.whole_counts() == [0, 5]
  expect best_corner([9, 9], [limit([1, 1], 5)], [[1, 1], [1, 0]])?.whole_counts() == [5, 0]
}

test "limits that leave no room have no corner" {
  expect best_corner([9, 9], [limit([1, 1], 5), limit([-1, 0], -6)], goals_for([1, 1])) is none
}

test "the corner keeps its limits, and no whole counts that keep them outrank it" (
  drawn: [([Weight; 3], Most); 3],
  gains: [Gain; 3],
) {
  limits = drawn.map(((weights, most)) => limit(weights.map(weight => Int(weight)), most))
  goals = goals_for(gains.map(gain => Int(gain)))
  best = best_corner([3, 3, 3], limits, goals)
  expect best?.worst_breach() is none

  for number in 0..64 {
    counts = [number % 4, number / 4 % 4, number / 16]
    if drawn.any(((w, most)) => w[0] * counts[0] + w[1] * counts[1] + w[2] * counts[2] > most) {
      continue
    }

    whole = best_corner(counts, [], goals) else panic("nothing limits it")
    expect best is some(corner) and not whole.outranks(corner, goals)
  }
}
