School impact fees as of 2025-07-01

Extra charges
  Permit  Home   Amended       Amount
  oak     lot 1  2025-07-01  3,000.00

Fees lowered
  Permit  Home   Amended       Amount
  oak     lot 1  2025-06-01  3,000.00

Fees not yet paid
  Permit  Home        Fee    Unpaid
  oak     lot 1  4,000.00  1,400.00

Refunds owed: none

Next money at risk: none

Spending that fees don't cover
  Project  Date        Why                       Amount
  wing     2021-01-01  no fees were available  1,400.00

Balances
  Zone   Collected     Spent  Held  Refunded
  north   4,000.00  1,000.00  0.00  3,000.00
