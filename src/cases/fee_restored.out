School impact fees as of 2025-07-01

Extra charges
  Permit  Home   Amended       Amount
  oak     lot 1  2025-07-01  1,000.00

Fees lowered
  Permit  Home   Amended       Amount
  oak     lot 1  2025-06-01  1,000.00

Fees not yet paid: none

Refunds owed: none

Next money at risk: none

Spending that fees don't cover: none

Balances
  Zone   Collected     Spent  Held  Refunded
  north   4,000.00  2,400.00  0.00  1,600.00
