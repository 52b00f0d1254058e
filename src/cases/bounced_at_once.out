School impact fees as of 2020-03-31

Extra charges: none

Fees lowered: none

Fees not yet paid
  Permit  Home        Fee    Unpaid
  oak     lot 2  4,000.00  3,000.00

Refunds owed: none

Next money at risk
  Zone   Spend by    Days left    Amount
  north  2026-03-09       2169  5,000.00

Spending that fees don't cover: none

Balances
  Zone   Collected  Spent      Held  Refunded
  north   5,000.00   0.00  5,000.00      0.00
