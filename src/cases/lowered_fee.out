School impact fees as of 2021-03-01

Extra charges: none

Fees lowered
  Permit  Home   Amended       Amount
  alder   lot 2  2020-08-01  1,500.00

Fees not yet paid
  Permit  Home        Fee    Unpaid
  alder   lot 1  4,000.00  4,000.00

Refunds owed
  To        Permit  Payment  Home  Why       Principal  Interest     Total
  Ben Ruiz  alder   R-1            overpaid   1,500.00     45.00  1,545.00

Next money at risk
  Zone   Spend by    Days left    Amount
  north  2025-03-01       1461  2,500.00

Spending that fees don't cover: none

Balances
  Zone   Collected  Spent      Held  Refunded
  north   4,000.00   0.00  2,500.00  1,500.00
