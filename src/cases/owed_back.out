School impact fees as of 2020-03-20

Extra charges: none

Fees lowered: none

Fees not yet paid
  Permit  Home        Fee    Unpaid
  oak     lot 1  4,000.00  4,000.00

Refunds owed: none

Owed back to the district
  Payer  Permit  Payment    Amount
  Oak    oak     R-1      1,000.00

Next money at risk: none

Spending that fees don't cover: none

Balances
  Zone   Collected  Spent  Held  Refunded
  north       0.00   0.00  0.00      0.00
