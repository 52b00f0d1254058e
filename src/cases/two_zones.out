School impact fees as of 2025-06-01

Extra charges
  Permit  Home   Amended       Amount
  elm     lot 1  2023-03-01  1,200.00

Fees lowered: none

Fees not yet paid
  Permit  Home        Fee    Unpaid
  elm     lot 1  5,700.00  1,200.00

Refunds owed
  To   Permit  Payment  Home   Why      Principal  Interest     Total
  Ann  oak     R-1      lot 1  unspent   4,000.00    640.11  4,640.11

Next money at risk
  Zone   Spend by    Days left    Amount
  south  2027-03-01        638  3,000.00

Spending that fees don't cover
  Project  Date        Why                   Amount
  wing     2021-01-01  ruled ineligible    3,000.00
  gym      2022-06-01  adds no classrooms    700.00

Balances
  Zone   Collected     Spent      Held  Refunded
  north   4,000.00      0.00      0.00  4,000.00
  south   4,500.00  1,500.00  3,000.00      0.00
