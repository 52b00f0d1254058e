School impact fees as of 2026-12-01

Extra charges
  Permit  Home   Amended       Amount
  alder   lot 2  2022-03-01  6,000.00
  alder   lot 3  2022-03-01  3,000.00

Fees lowered: none

Fees not yet paid: none

Refunds owed
  To           Permit  Payment  Home   Why       Principal  Interest      Total
  Alder Homes  alder   R-1             overpaid   2,000.00    410.14   2,410.14
  Alder Homes  alder   R-1      lot 1  unspent    4,000.00    820.27   4,820.27
  Ben Ruiz     alder   R-1      lot 2  unspent    4,000.00    820.27   4,820.27
  Ida Chen     alder   R-2      lot 3  unspent    3,000.00    457.64   3,457.64
  Ben Ruiz     alder   R-2      lot 2  unspent    2,000.00    305.10   2,305.10
  All refunds                                                         17,813.42

Next money at risk: none

Spending that fees don't cover: none

Balances
  Zone   Collected  Spent  Held   Refunded
  north  15,000.00   0.00  0.00  15,000.00
