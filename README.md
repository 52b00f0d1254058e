# School impact fees

A library, with a small command, for a school district that collects a fee for each new home. Give it permits, payments, project spending and the local rules. It recalculates fees when plans change, matches spending to the oldest money, and lists extra charges, refunds with interest, who receives them, and the next money at risk. It saves nothing: each report is worked out afresh from the records, for the day that you name.

## The command

    stet build
    tmp/main examples/district.json --as-of 2027-01-08
    tmp/main examples/district.json --as-of 2027-01-08 --json

The first report is [examples/district.txt](examples/district.txt), which includes:

    Refunds owed
      To           Permit  Payment  Home   Why       Principal  Interest     Total
      Ben Ruiz     alder   R-101    lot 1  unspent    1,600.00    329.29  1,929.29
      Alder Homes  alder   R-101    lot 2  unspent    1,000.00    205.81  1,205.81
      First Bank   birch   R-203           overpaid     800.00    104.55    904.55
      All refunds                                                         4,039.65

    Next money at risk
      Zone   Spend by    Days left    Amount
      north  2027-06-15        158  5,000.00

`--json` adds each home's fee, each payment's balance and how much of each home's fee it settles (`pays_for`), and which payments covered which spending. It always ends with `owed_back`, though the printed report leaves that section out if it's empty. With no file, the command reads standard input. It exits with 1 if the records are refused, with 2 for a wrong option or a file that it can't read, and with 3 if its output is lost.

## The library
Copy src/, apart from main.stet and the .tests files, into your program. Call `reconcile(records, as_of)` from [src/impact_fees.stet](src/impact_fees.stet). It takes [Records](src/records.stet), and returns a [Report](src/reports.stet) or fails with a [Problem](src/problems.stet) that names the record at fault. [examples/what_if.stet](examples/what_if.stet) uses it to ask what a ruling against each project would cost.

## The records
Start from [examples/district.json](examples/district.json). Amounts are dollars, to the cent, and dates are like `2027-01-08`. A `?` marks a field that may be left out. An unknown field or a repeated id is refused.

| Record | Fields |
|-|-|
| the file | `rules`, `permits`? by id, `projects`? by id |
| rules | `years_to_spend`, `interest_percent` for a year, `unspent_goes_to` (`"owner"` or `"payer"`), `zones` by id |
| zone | `rates`, a list |
| rate | `kind` of home, `from` a date, `per_home`?, `per_square_foot`?. The two are added, and one that's left out is 0 |
| permit | `zone`, `developer`, `plans` by date, `payments`? by id, `sales`? by home and then by date, giving the buyer |
| plan | All of the permit's homes by id, each with `kind`, `square_feet`? and `was`?, its id in the plan just before if this one renumbers it. A later plan amends the permit, and a home that it leaves out is removed |
| payment | `date`, `amount`, `payer`? if it isn't the developer, `homes`?, a list of the only homes that it may pay for, `refunded`?, a list of paid refunds, `bounced`?, the date on which the bank returned it |
| paid refund | `date`, `reason` (`"unspent"` or `"overpaid"`), `principal`, `home`? if it went to that home's owner, `despite_spending`? |
| project | `zone`, `classrooms_added`, `ruled_ineligible`? on a date, `spending`?, a list of `date` and `amount` |

A payment with `homes` is *marked*. It pays for those homes alone, in the order listed, and what's left is overpaid. If unmarked money already pays for them when it arrives, that money moves on to the permit's other homes, as far as they're unpaid and it's within its deadline.

A home with a `was` is the same home under a new id. Sales, `homes` and paid refunds may use any of its ids, and a report uses the one that it has on the report's day. An id never passes to another home, so a replat that reuses numbers needs distinct ids, such as `"lot 2 (replat)"`.

If the bank returns a check, leave its payment in and add `bounced`. Record the replacement as a new payment, with its own id and date, from which its deadline runs:

    "payments": {
      "R-1": {"date": "2020-03-02", "amount": 4000, "homes": ["lot 1"], "bounced": "2020-03-20"},
      "R-3": {"date": "2020-04-15", "amount": 4000, "homes": ["lot 1"]}
    }

Reports for days before the bounce stay as they were. From that day on, they're worked out as if the payment had never been made, and any unspent refund that you paid from it is left out too. But if it made another payment overpaid, or would have until you entered the bounce, that refund may still be recorded, and the charges that it comes from are unpaid again.

If you paid an overpaid refund from the check, its payer owes that back, without interest. The debt is taken off the same payer's overpaid refunds on that permit, and what's left of it is listed under "Owed back to the district". The balances still count what's taken off as refunded. Record a repayment as an ordinary payment, which goes to any unpaid fees first.

A refund is listed, and earns interest, until you add it to its payment's `refunded`, with the reason, principal and home that were listed. An overpayment may be paid back even after a plan has put it toward another charge, which is then unpaid again. If unspent fees go to the payer, that holds whenever that much of the payment is still owed to it, whichever refund was paid first. An unspent refund is refused if the records say that its money was spent. If it really was paid, as when an old invoice turns up afterward, set `despite_spending` to `true`. [NOTES.md](NOTES.md) has the finer rules.

## What's proved, and what's tested
**Proved of every report that `reconcile` returns** ([src/guarantees.stet](src/guarantees.stet)):
- Each payment made by the day of the report is listed once, unless it has bounced by then, with its recorded zone, date and amount, and the deadline that the rules give it.
- From the day that it bounces, a payment isn't listed, so it has no `pays_for` and is in no balance, and no match or refund is from it.
- Each match is for a project that adds classrooms and hasn't been ruled ineligible, in its payment's zone, and between that payment's date and its deadline. A payment's spent amount equals its matches.
- Each day's spending on each project is all listed, as matched or as uncovered.
- Spending takes a payment only if every older one that it may use is used up by that day. An eligible project's spending is uncovered only if every payment that it may use is used up.
- Each payment is exactly spent + held + refunded, and each zone's balance adds up its payments. Nothing is held past its deadline, or listed as unspent before then.
- A payment's listed refunds, with those already paid, come to exactly its refunded amount, unless its payer has had an overpaid refund from a bounced check on that permit. Then they may come to less, and the difference is what's taken off.
- Every cent refunded as overpaid from a bounced check is either listed as owed back by its payer or taken off that payer's refunds on the permit, and only once. No check is listed for more than its own such refunds, and no overpayment is listed for a payer that still owes on that permit.
- An overpayment goes to its payer. An unspent fee goes to its payer or to its home's owner on the day of the report, as the rules say. Sales under any of the home's ids count.
- A payment that names homes has no other home in its `pays_for`, and none of its refunds is for another home.
- Interest runs from the payment to the day of the report, and is within half a cent of the exact figure. The total of the refunds adds them up.
- Each zone that holds money lists all that has the earliest deadline as at risk, with the days left.

Those proofs stop short of the fees. They don't say how much of a payment pays for homes, and how much is overpaid.

**Proved of each step** that works out fees and overpayments, whenever the step succeeds:
- A design's price is the amount per home plus the amount for its area, at the latest rate in force for its kind.
- Each `was` makes its two ids one home, nothing else joins ids, and no two homes in a plan are ever taken for one.
- A plan amends each home by itself. One whose design is unchanged keeps its fee and its rates, and a removed one's fee is 0.
- A home that was made cheaper is priced from the design and charges that it had just before, until it's given that design again or one that costs at least as much. Any other is priced from those that it has.
- From there, the same design owes the same fee, an added or dearer one owes just the difference at current rates on top, and a cheaper one undoes the latest additions first, each at the rates that were charged for it.
- If one plan raises or lowers a home's fee by a redesign, and its next redesign changes it back, the fee is never lower than it was.
- A home's unpaid amount is its fee less what payments that haven't bounced have paid toward it, or 0 if that's more. A plan takes off that only the money that it frees, unless it removes the home. An unspent refund takes off nothing.
- The district never keeps more for a home than its fee, or than was paid toward it. After a plan it keeps at least the new fee, or all that it had if that's less, counting all of the home's payments together.
- A home's `pays_for` amounts total its fee less what's unpaid.
- Paying a refund changes no fee. Nor does it change what's unpaid, unless it's an overpaid refund of more than is still overpaid.
- An overpaid refund has a limit, which no later plan lowers: the most that its payment has had overpaid, or has carried over from before a bounce, less the overpaid refunds since then. One within the limit is accepted if the money is still overpaid, or if none of the payment has gone back unspent. A larger one is refused, unless it was found to be good with no bounce entered, and then it's accepted.
- An overpaid refund comes first from what's still overpaid. The rest comes off what the payment has paid toward its homes. If unspent fees go to owners, or the deadline hasn't passed, it comes only out of money that the district has kept for them.
- After each plan, payment or paid refund, a payment that's within its deadline is overpaid only if every home that it may pay for is paid for.
- Only unmarked money that's within its deadline makes way. A new payment changes no other's overpaid amount, and leaves no home owing more.
- A payment's unspent money is divided among its homes in proportion, to within a cent, counting the unspent refunds already paid for each. The one exception is when a home has already had more than its share, and then the others may get less.
- A paid unspent refund that names a home counts against that home alone.

The code around those steps is only tested. It gives them the plans, the rates, the rule for unspent fees and each paid refund's home. It also copies their answers into the report: the fees, what's unpaid, extra charges, lowered fees, the amounts in `pays_for` and each owner's part.

**Checked on every call:** expenses are matched in date order, no payment is collected twice, no new id is given twice, and no payment is spent beyond the part that pays for homes. The proofs rely on these checks, and say nothing of a call that panics.

**Only tested:**
- That good records are accepted and bad ones refused, such as a paid refund of money that was spent.
- Which of its homes a payment covers, that marked money goes first, how much makes way and from which payment, which payment a lowered fee frees, and which are shown in `pays_for` when more than a fee has been paid.
- That renumbering changes only the ids, and which id is shown.
- Which charges an overpaid refund leaves unpaid, and whether it's accepted after some of its payment has gone back unspent, including whether its payer was still owed that much.
- That paying one listed refund leaves the others as they were.
- That a bounce changes no earlier report and leaves later ones as if the check had never been made, how much of an overpayment is carried over it, and which refunds would be good with no bounce entered.
- That a debt is taken off the oldest payment first, and pays off the oldest check first.
- How a shortfall, or a refund that names no home, is shared among homes, and who gets an odd cent.
- The order within one day and of each list, and the command.

Every list in a report is compared with a model that follows each cent, on districts with three kinds of home, sales, other payers, marked payments, paid refunds and bounced checks. Those districts' homes are also renumbered at random, or their bounced checks deleted, and the reports compared. Scripts run a district of 160,000 homes and 100,000 expenses, for which a report takes under a second and about 350 MB.
