School impact fees as of 2025-06-01

Extra charges: none

Fees lowered
  Permit  Home   Amended       Amount
  oak     lot 1  2025-06-01  1,000.00

Fees not yet paid: none

Refunds owed
  To   Permit  Payment  Home   Why      Principal  Interest     Total
  Ann  oak     R-2      lot 1  unspent   1,000.00    160.03  1,160.03

Next money at risk: none

Spending that fees don't cover: none

Balances
  Zone   Collected     Spent  Held  Refunded
  north   4,000.00  1,400.00  0.00  2,600.00
