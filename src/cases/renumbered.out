School impact fees as of 2025-07-01

Extra charges
  Permit  Home  Amended       Amount
  alder   2A    2022-03-01  3,000.00

Fees lowered: none

Fees not yet paid
  Permit  Home       Fee    Unpaid
  alder   2A    5,500.00  3,000.00

Refunds owed
  To           Permit  Payment  Home  Why      Principal  Interest     Total
  Ben Ruiz     alder   R-1      1B    unspent   3,000.00    487.48  3,487.48
  Omar Diaz    alder   R-1      2A    unspent   2,500.00    406.23  2,906.23
  All refunds                                                       6,393.71

Next money at risk: none

Spending that fees don't cover: none

Balances
  Zone   Collected  Spent  Held  Refunded
  north   6,500.00   0.00  0.00  6,500.00
