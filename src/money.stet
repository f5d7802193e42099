// Amounts of money, which are always exact to the cent.

pub type Usd = Decimal(2)

// The limit keeps every total far inside what a Usd can hold.
pub type Price = Usd where 0 <= it <= 1_000_000

pub fn dollars(amount: Usd) -> Text { "${amount.text().with_commas()}" }

// Splits a saving among parts, in proportion to what they're worth. The odd cents go to the parts
// that lost the most by rounding, and then to the earlier ones.
pub fn spread(saving: Usd, worths: [Usd]) -> List<Usd> {
  proved require every worth in worths { worth >= 0 }
  proved require 0 <= saving <= worths.sum()

  claim result.size == worths.size and result.sum() == saving
  claim every at, share in result { 0 <= share <= worths[at] }

  // Each share is less than a cent from its exact proportion.
  claim saving == 0 or every at, share in result {
    (share.units * worths.sum().units - saving.units * worths[at].units).abs() < worths.sum().units
  }

  if saving == 0 { return worths.map(_ => Usd(0)) }
  saving.split_by_weights(worths.map(worth => worth.units)) else never
}

expect spread(1, [5, 5, 5]) == [0.34, 0.33, 0.33]
expect spread(0.10, [1, 0, 2]) == [0.03, 0.00, 0.07]
expect spread(0, [0, 0]) == [0.00, 0.00]
expect dollars(0) == "$0.00" and dollars(1234.5) == "$1,234.50"
