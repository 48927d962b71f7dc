// The numbers that the service works with. Their limits are tested where a request or a row is
// read.

pub type Money = Decimal(2)
pub type CasePrice = Money where 0.01 <= it <= 1_000_000
pub type MinimumOrder = Money where 0 <= it <= 1_000_000
pub type CaseSize = Int where 1 <= it <= 100_000
pub type Quantity = Int where 1 <= it <= 100_000
pub type LeadDays = Int where 0 <= it <= 730
