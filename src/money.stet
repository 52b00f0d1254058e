// Amounts of money, which are exact to the cent.

pub type Dollars = Decimal(2)
pub type Money = Dollars where it >= 0, "can't be negative"
