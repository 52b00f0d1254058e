School impact fees as of 2025-03-01

Extra charges: none

Fees lowered: none

Fees not yet paid: none

Refunds owed
  To   Permit  Payment  Home   Why      Principal  Interest     Total
  Oak  oak     R-1      lot 1  unspent   3,000.00    450.49  3,450.49

Next money at risk: none

Spending that fees don't cover
  Project  Date        Why                     Amount
  wing     2025-03-01  no fees were available  500.00

Balances
  Zone   Collected     Spent  Held  Refunded
  north   4,000.00  1,000.00  0.00  3,000.00
