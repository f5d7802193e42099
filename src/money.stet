// Amounts of money, which are always exact to the cent.

pub type Usd = Decimal(2)

// The limit keeps every total far inside what a Usd can hold.
pub type Price = Usd where 0 <= it <= 1_000_000

pub fn dollars(amount: Usd) -> Text { "${amount.text().with_commas()}" }

expect dollars(0) == "$0.00" and dollars(1234.5) == "$1,234.50"
