// Amounts of money, and the share of a salary that an agency earns.

pub type Percent = Decimal(2)
pub type Rate = Percent where 0 < it <= 100, "Enter a percentage above 0, and up to 100."
