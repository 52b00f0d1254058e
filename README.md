# School impact fees

A library, with a small command, for a school district that collects a fee for each new home. Give it permits, payments, project spending and the local rules. It recalculates fees when plans change, matches spending to the oldest money, and lists extra charges, refunds with interest, who receives them, and the next money at risk. It saves nothing: each report is worked out afresh from the records, for the day that you name.

## The command

    stet build
    tmp/main examples/district.json --as-of 2027-01-08
    tmp/main examples/district.json --as-of 2027-01-08 --json

The first report is [examples/district.txt](examples/district.txt), which includes:

    Refunds owed
      To           Permit  Payment  Home   Why       Principal  Interest     Total
      Ben Ruiz     alder   R-101    lot 1  unspent    1,600.00    329.29  1,929.29
      Alder Homes  alder   R-101    lot 2  unspent    1,000.00    205.81  1,205.81
      First Bank   birch   R-203           overpaid     800.00    104.55    904.55
      All refunds                                                         4,039.65

    Next money at risk
      Zone   Spend by    Days left    Amount
      north  2027-06-15        158  5,000.00

`--json` adds each home's fee, each payment's balance, and which payments covered which spending. With no file, the command reads standard input. It exits with 1 if the records are refused, with 2 for a wrong option or a file that it can't read, and with 3 if its output is lost.

## The library
Copy src/, apart from main.stet and the .tests files, into your program. Call `reconcile(records, as_of)` from [src/impact_fees.stet](src/impact_fees.stet). It takes [Records](src/records.stet), and returns a [Report](src/reports.stet) or fails with a [Problem](src/problems.stet) that names the record at fault. [examples/what_if.stet](examples/what_if.stet) uses it to ask what a ruling against each project would cost.

## The records
Start from [examples/district.json](examples/district.json). Amounts are dollars, to the cent, and dates are like `2027-01-08`. A `?` marks a field that may be left out. An unknown field or a repeated id is refused.

| Record | Fields |
|-|-|
| the file | `rules`, `permits`? by id, `projects`? by id |
| rules | `years_to_spend`, `interest_percent` for a year, `unspent_goes_to` (`"owner"` or `"payer"`), `zones` by id |
| zone | `rates`, a list |
| rate | `kind` of home, `from` a date, `per_home`?, `per_square_foot`?. The two are added, and one that's left out is 0 |
| permit | `zone`, `developer`, `plans` by date, `payments`? by id, `sales`? by home and then by date, giving the buyer |
| plan | All of the permit's homes by id, each with `kind` and `square_feet`?. A later plan amends the permit, and a home that it leaves out is removed |
| payment | `date`, `amount`, `payer`? if it isn't the developer, `refunded`?, a list of paid refunds |
| paid refund | `date`, `reason` (`"unspent"` or `"overpaid"`), `principal` |
| project | `zone`, `classrooms_added`, `ruled_ineligible`? on a date, `spending`?, a list of `date` and `amount` |

A refund is listed, and earns interest, until you add it to its payment's `refunded`. [NOTES.md](NOTES.md) has the finer rules.

## What's proved, and what's tested
**Proved,** for every input on which the step returns:
- Spending is matched only to money from its own zone that has been collected and is within its deadline, and only for a project that adds classrooms and hasn't been ruled ineligible. Working out each deadline, and handing the payments to that step, are only tested.
- Each expense that is matched takes the oldest money that it may use, takes no more than is there, and falls short only when none is left. That every eligible expense gets its turn is only tested.
- Each payment's balance, and each zone's, is exactly spent + held + refunded. Nothing is held past its deadline. A payment's listed refunds, with those already paid, come to exactly its refunded amount. That its spent amount equals its matches is only tested.
- When a plan is accepted, a home whose design is unchanged keeps its fee and its rates.
- An added or dearer home's fee rises by just the difference at current rates, a cheaper design never raises it, and a removed home's fee is 0. How far a cheaper design lowers it is only tested.
- The rate that's looked up is the latest one in force for that kind of home, and a rate's price is its amount per home plus its amount for the area. Joining those two steps is only tested.
- Interest is within half a cent of the exact figure for its days. Counting the days is only tested.

**Checked on every call:** expenses are matched in date order, and no payment is spent beyond the part that pays for homes.

**Only tested:** which homes a payment covers, who receives a refund, the lists of extra charges and of money at risk, the refusal of bad records, and the command. Reports are compared with a model that follows each square foot and each cent. A script runs a district of 160,000 homes and 100,000 expenses, for which a report takes under a second and about 300 MB.
