School impact fees as of 2020-03-20

Extra charges: none

Fees lowered: none

Fees not yet paid
  Permit  Home        Fee    Unpaid
  oak     lot 1  4,000.00  4,000.00

Refunds owed: none

Next money at risk
  Zone   Spend by    Days left    Amount
  north  2026-03-09       2180  1,500.00

Spending that fees don't cover
  Project  Date        Why                       Amount
  wing     2020-03-05  no fees were available  1,000.00

Balances
  Zone   Collected     Spent      Held  Refunded
  north   4,000.00  2,500.00  1,500.00      0.00
