School impact fees as of 2027-01-08

Extra charges
  Permit  Home   Amended       Amount
  alder   lot 2  2022-06-01  2,500.00
  alder   lot 3  2022-06-01  6,000.00

Fees lowered
  Permit  Home   Amended     Amount
  birch   lot 1  2024-02-01  800.00

Fees not yet paid
  Permit  Home        Fee    Unpaid
  alder   lot 3  6,000.00  1,500.00

Refunds owed
  To           Permit  Payment  Home   Why       Principal  Interest     Total
  Ben Ruiz     alder   R-101    lot 1  unspent    1,600.00    329.29  1,929.29
  Alder Homes  alder   R-101    lot 2  unspent    1,000.00    205.81  1,205.81
  First Bank   birch   R-203           overpaid     800.00    104.55    904.55
  All refunds                                                         4,039.65

Next money at risk
  Zone   Spend by    Days left    Amount
  north  2027-06-15        158  5,000.00

Spending that fees don't cover
  Project          Date        Why                       Amount
  gym wing         2021-05-01  ruled ineligible        5,000.00
  south portables  2023-07-01  no fees were available    500.00

Balances
  Zone   Collected     Spent      Held  Refunded
  north  13,500.00  5,900.00  5,000.00  2,600.00
  south   4,800.00  4,000.00      0.00    800.00
