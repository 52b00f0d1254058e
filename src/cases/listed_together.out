School impact fees as of 2025-03-05

Extra charges
  Permit  Home   Amended       Amount
  oak     lot 2  2025-01-20  4,000.00

Fees lowered: none

Fees not yet paid
  Permit  Home        Fee    Unpaid
  oak     lot 2  4,000.00  4,000.00

Refunds owed: none

Next money at risk: none

Spending that fees don't cover: none

Balances
  Zone   Collected     Spent  Held  Refunded
  north   5,000.00  2,400.00  0.00  2,600.00
