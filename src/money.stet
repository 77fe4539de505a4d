// Exact money, in whichever one currency the plan uses.

pub type Money = Decimal(2)

// A single price. The limit leaves room to add up centuries of weekly rent.
pub type Amount = Money where 0 <= it <= 10_000_000_000

pub fn show(money: Money) -> Text { money.text().with_commas() }
