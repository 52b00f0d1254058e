# School impact fees

A school district collects a fee for each new home, and must spend it on added classrooms in the same zone before a deadline. This program reads the district's permits, payments, spending and local rules. It reports who owes more after a change of plans, who is owed a refund with interest, and which money must be spent next. It's a library with a small command. It saves nothing, and works out each report afresh for the day that you name.

## Running a report

    stet build
    tmp/main examples/district.json --as-of 2027-01-08

That prints [examples/district.txt](examples/district.txt), which includes:

    Refunds owed
      To           Permit  Payment  Home   Why       Principal  Interest     Total
      Ben Ruiz     alder   R-101    lot 1  unspent    1,600.00    329.29  1,929.29
      Alder Homes  alder   R-101    lot 2  unspent    1,000.00    205.81  1,205.81
      First Bank   birch   R-203           overpaid     800.00    104.55    904.55
      All refunds                                                         4,039.65

    Next money at risk
      Zone   Spend by    Days left    Amount
      north  2027-06-15        158  5,000.00

Add `--json` to see every fee, every payment's balance and homes, and which payments covered which spending. With no file, the command reads standard input. It exits with 1 if the records are refused, with 2 for a wrong option or a file that it can't read, and with 3 if its output is lost. A district of 160,000 homes and 100,000 expenses takes about a second, and about 350 MB.

To use the library, copy src/ without main.stet and the .tests files, and call `reconcile(records, as_of)` from [src/impact_fees.stet](src/impact_fees.stet), as [examples/what_if.stet](examples/what_if.stet) does.

## What's proved, and what's only tested
These are proved of every report, and [src/guarantees.stet](src/guarantees.stet) states them exactly:
- Each payment so far is listed once, unless it has bounced, and every cent of it is spent, held or refunded. Nothing is held past its deadline, or listed as unspent before then.
- Fees go only to eligible projects in their own zone, between their date and their deadline, with the oldest first. All spending is listed, and an eligible project falls short only when no such money is left.
- What has to go back and hasn't been paid is listed once, unless it's taken off for a debt. It goes to the person whom the rules name, or to the payer if it was overpaid, with interest that's right to half a cent.
- A payment that names homes never pays for another, or goes to another's owner.
- A bounced check pays for nothing. What was refunded from it as overpaid is owed back or taken off its payer's refunds, once.
- Each zone's totals and next money at risk agree with its payments.

Those proofs stop short of the fees. The following are proved of the steps that work fees out, but feeding those steps and copying their answers into the report are only tested:
- An unchanged home keeps its fee, and an addition pays current rates only on what was added. If a redesign raises or lowers a fee, changing it straight back never leaves the fee lower than it was.
- A lowered fee frees only what the district has beyond it, and money that went back unspent isn't billed again unless its home is removed.
- An overpaid refund is accepted only up to what its payment has had overpaid and not had back, or what a bounce allows. One within that limit is always accepted if none of the payment has gone back unspent.
- Unspent money is divided among a payment's homes in proportion, to within a cent, unless one has already had more than its share.
- Two ids are one home just when a `was` joins them.

A few things are checked on every call, such as that no payment is spent beyond the part that pays for homes. The proofs say nothing of a call that such a check stops.

Smaller claims stand beside the code, and the rest is only tested. That includes which records are refused, which homes a payment covers or a late refund leaves unpaid, how much a bounce allows, the order of each list, and the command. The tests also compare reports on random districts with a slow model that follows each cent.

## Traps
- **A plan can send an owner's refund to the developer,** if it leaves out a sold home, or makes it cheaper after its deadline. List every home in every plan, sold or not, and pay and record an owner's refund before the day of any such change.
- **Removing a home and putting it back wins a rate that has fallen.** Keep the home in each plan, and use `was` if it only gets a new id.
- **Shrinking a home that was made cheaper can raise its fee,** if rates have risen, because it's priced from its dearer design. There's no way round this.
- **An unspent refund can be refused after a plan lowers the fee.** No field overrides that, so enter all plans and run a fresh report on the day that you pay.
- **An unspent refund can also be refused after a bounce moves the money.** If the money now counts as spent, set `despite_spending`. If it now pays for another home, leave out the refund's `home`. If that's refused too, change it to the new home, though that stops the reports from the refund's day until the bounce.
- **A rate with no amount is free,** so every payment for that kind of home is listed as overpaid. Give each rate `per_home` or `per_square_foot`.
- **Changing `years_to_spend` moves every old deadline.** There's no way to give only newer fees a new period.
- **The message for a mistyped amount or date doesn't name its record,** only its field, as in `permits.*.payments.*.amount`. Run a report after every few edits, and look among those.

## Writing the records
Start from [examples/district.json](examples/district.json). Amounts are dollars, to the cent, and dates are like `2027-01-08`. A `?` marks a field that may be left out. An unknown field or a repeated id is refused.

| Record | Fields |
|-|-|
| the file | `rules`, `permits`? by id, `projects`? by id |
| rules | `years_to_spend`, `interest_percent` for a year, `unspent_goes_to` (`"owner"` or `"payer"`), `zones` by id |
| zone | `rates`, a list |
| rate | `kind` of home, `from` a date, `per_home`? and `per_square_foot`?, which are added |
| permit | `zone`, `developer`, `plans` by date, `payments`? by id, `sales`? by home and then by date, giving the buyer |
| plan | all of the permit's homes by id, each with `kind`, `square_feet`? and `was`? |
| payment | `date`, `amount`, `payer`? if it isn't the developer, `homes`?, `refunded`?, `bounced`? |
| paid refund | `date`, `reason` (`"unspent"` or `"overpaid"`), `principal`, `home`? if it went to that home's owner, `despite_spending`? |
| project | `zone`, `classrooms_added`, `ruled_ineligible`? on a date, `spending`?, a list of `date` and `amount` |

- When plans change, add a new plan. A home that it leaves out is removed. If a lot is renumbered, give its previous id as `was`. An id never passes to another home, so a replat that reuses numbers needs ids such as `"lot 2 (replat)"`.
- If a payment is for certain homes, list them in `homes`. It's then *marked*, and pays for those alone, in that order.
- When you pay a refund, add it to its payment's `refunded` as it was listed. Until then it stays listed, and earns interest. If an old invoice later shows that the money was spent, set `despite_spending` to `true`.
- If the bank returns a check, give that date as `bounced`. From then on, reports are as if it had never been made, except that its payer owes back any overpaid refund from it. Record a replacement or a repayment as a new payment, which goes to any unpaid fees first.

[NOTES.md](NOTES.md) has the finer rules.
