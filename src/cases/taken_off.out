School impact fees as of 2020-06-14

Extra charges: none

Fees lowered: none

Fees not yet paid: none

Refunds owed
  To   Permit  Payment  Home  Why       Principal  Interest   Total
  Oak  oak     R-3            overpaid     500.00      3.00  503.00

Next money at risk
  Zone   Spend by    Days left    Amount
  north  2025-04-02       1753  4,000.00

Spending that fees don't cover: none

Balances
  Zone   Collected  Spent      Held  Refunded
  north   5,500.00   0.00  4,000.00  1,500.00
