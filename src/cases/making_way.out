School impact fees as of 2025-03-01

Extra charges: none

Fees lowered: none

Fees not yet paid: none

Refunds owed
  To           Permit  Payment  Home   Why       Principal  Interest     Total
  Ben Ruiz     alder   R-1      lot 1  unspent    1,500.00    228.70  1,728.70
  Ida Chen     alder   R-1      lot 2  unspent    2,500.00    381.16  2,881.16
  First Bank   alder   R-2             overpaid   1,500.00    183.58  1,683.58
  All refunds                                                         6,293.44

Next money at risk
  Zone   Spend by    Days left    Amount
  north  2026-02-01        337  2,500.00

Spending that fees don't cover: none

Balances
  Zone   Collected  Spent      Held  Refunded
  north   8,000.00   0.00  2,500.00  5,500.00
