// Amounts of money, in any one currency that has two decimal places.

pub type Cents = Int where it >= 0
