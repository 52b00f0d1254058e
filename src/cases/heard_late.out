School impact fees as of 2020-02-22

Extra charges: none

Fees lowered: none

Fees not yet paid
  Permit  Home        Fee    Unpaid
  oak     lot 1  4,000.00  4,000.00

Refunds owed: none

Next money at risk: none

Spending that fees don't cover: none

Balances
  Zone   Collected  Spent  Held  Refunded
  north   4,000.00   0.00  0.00  4,000.00
