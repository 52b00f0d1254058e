School impact fees as of 2025-04-01

Extra charges
  Permit  Home   Amended       Amount
  oak     lot 2  2021-02-01  4,000.00

Fees lowered: none

Fees not yet paid: none

Refunds owed: none

Next money at risk
  Zone   Spend by    Days left    Amount
  north  2026-02-01        306  2,500.00

Spending that fees don't cover: none

Balances
  Zone   Collected     Spent      Held  Refunded
  north   8,000.00  1,500.00  2,500.00  4,000.00
