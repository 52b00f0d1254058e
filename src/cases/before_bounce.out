School impact fees as of 2020-03-19

Extra charges: none

Fees lowered: none

Fees not yet paid: none

Refunds owed: none

Next money at risk
  Zone   Spend by    Days left  Amount
  north  2026-03-02       2174  500.00

Spending that fees don't cover: none

Balances
  Zone   Collected     Spent      Held  Refunded
  north   8,000.00  3,500.00  4,500.00      0.00
