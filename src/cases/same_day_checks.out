School impact fees as of 2020-04-01

Extra charges: none

Fees lowered: none

Fees not yet paid: none

Refunds owed: none

Owed back to the district
  Payer  Permit  Payment  Amount
  Oak    oak     R-2      300.00
  Oak    oak     R-3      700.00

Next money at risk
  Zone   Spend by    Days left    Amount
  north  2025-02-01       1767  4,000.00

Spending that fees don't cover: none

Balances
  Zone   Collected  Spent      Held  Refunded
  north   4,200.00   0.00  4,000.00    200.00
