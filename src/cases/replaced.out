School impact fees as of 2026-04-01

Extra charges: none

Fees lowered: none

Fees not yet paid: none

Refunds owed
  To        Permit  Payment  Home   Why      Principal  Interest     Total
  Ben Ruiz  oak     R-2      lot 2  unspent   2,500.00    454.93  2,954.93

Next money at risk
  Zone   Spend by    Days left    Amount
  north  2026-04-15         14  4,000.00

Spending that fees don't cover: none

Balances
  Zone   Collected     Spent      Held  Refunded
  north   8,000.00  1,500.00  4,000.00  2,500.00
