// Amounts of money, and the share of a salary that an agency earns.

pub type Percent = Decimal(2)
pub type Rate = Percent where 0 < it <= 100, "Enter a percentage above 0, and up to 100."

pub type Money = Decimal(2)
pub type Salary = Money where 0 < it < 1_000_000_000_000, "Enter a yearly salary, such as 65000."

pub fn share_of(salary: Salary, rate: Rate) -> Money {
  // It's the nearest hundredth, with a half going up, and is never more than the salary.
  claim result.units == (salary.units * rate.units + 5_000) / 10_000
  claim 0 <= result.units <= salary.units

  Money.units(salary.units).mul_div(rate.units, 10_000, :half_up) else never
}

expect share_of(65_000, 17.5) == 11_375
expect share_of(0.1, 25) == 0.03 and share_of(0.1, 24) == 0.02
