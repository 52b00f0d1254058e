School impact fees as of 2025-06-01

Extra charges: none

Fees lowered
  Permit  Home   Amended       Amount
  oak     lot 1  2020-06-01  2,000.00
  oak     lot 2  2020-06-01  2,000.00
  oak     lot 3  2020-06-01  1,000.00

Fees not yet paid
  Permit  Home        Fee    Unpaid
  oak     lot 3  3,000.00  3,000.00

Refunds owed
  To   Permit  Payment  Home  Why      Principal  Interest     Total
  Oak  oak     R-3            unspent   1,600.00    252.23  1,852.23

Next money at risk: none

Spending that fees don't cover: none

Balances
  Zone   Collected  Spent  Held  Refunded
  north   7,500.00   0.00  0.00  7,500.00
