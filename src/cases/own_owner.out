School impact fees as of 2025-03-01

Extra charges: none

Fees lowered: none

Fees not yet paid: none

Refunds owed
  To        Permit  Payment  Home   Why      Principal  Interest     Total
  Ben Ruiz  alder   R-1      lot 2  unspent   3,000.00    457.40  3,457.40

Next money at risk
  Zone   Spend by    Days left    Amount
  north  2026-07-01        487  4,000.00

Spending that fees don't cover: none

Balances
  Zone   Collected     Spent      Held  Refunded
  north   8,000.00  1,000.00  4,000.00  3,000.00
