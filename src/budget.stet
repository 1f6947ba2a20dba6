// The arithmetic of an error budget.

pub type Percent = Decimal(4)

// The share of requests that are promised to succeed. A promise of 100% would have no budget.
pub type Target = Percent where 0 < it < 100
