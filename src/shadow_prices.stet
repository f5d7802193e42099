// Estimates what one more unit of each resource would gain, if fractions of a bundle could be made.
// This is the simplex method. It only guides a search, so a poor answer costs time and not money.

// Anything smaller than this is taken to be a rounding error.
const tolerance = 1e-9

// Rounding errors could make the method go round in circles.
const most_pivots = 1000

// `uses` has how much of the resource each activity takes.
pub data Resource { uses: List<F64>, supply: F64 }

// Returns a price for each resource, which is never negative. `gains` has one for each activity.
pub fn estimate(gains: [F64], resources: [Resource]) -> List<F64> {
  // The columns are the activities, then each resource's spare amount, then the supply.
  var rows = List.filled_by(resources.size, row => {
    spare = List.filled_by(resources.size, column => if column == row { 1.0 } else { 0.0 })
    resources[row].uses + spare + [resources[row].supply]
  })

  var costs = gains.map(gain => -gain) + List.filled(resources.size + 1, 0.0)

  for _ in 0..most_pivots {
    column = costs[..costs.size - 1].find_where(cost => cost < -tolerance) else break
    row = tightest_row(rows, column) else break
    pivot = rows[row].map(cell => cell / rows[row][column])
    for edit other in rows { eliminate(edit other, pivot, column) }
    eliminate(edit costs, pivot, column)
    rows[row] = pivot
  }

  costs[gains.size..costs.size - 1].map(price => if 0.0 < price < F64.infinity() {
    price
  } else {
    0.0
  })
}

// Returns the row that runs out first as this column's activity grows.
fn tightest_row(rows: [List<F64>], column: Size) -> Size? {
  limiting = List.filled_by(rows.size, row => row).filter(row => rows[row][column] > tolerance)
  limiting.min_by(row => rows[row][rows[row].size - 1] / rows[row][column])
}

fn eliminate(edit row: List<F64>, pivot: [F64], column: Size) {
  factor = row[column]
  for at, cell in pivot { row[at] -= factor * cell }
}

test "a scarce resource is worth what it adds, and a spare one is worth nothing" {
  resources = [
    Resource { uses: [1.0, 0.0], supply: 4.0 },
    Resource { uses: [0.0, 2.0], supply: 12.0 },
    Resource { uses: [4.0, 2.0], supply: 20.0 },
  ]
  expect estimate([4.0, 5.0], resources) == [0.0, 1.5, 1.0]
}
