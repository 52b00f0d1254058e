# Notes

## Open questions about the spec
There are none.

## Rules that must always hold
1. Spending uses only fees that were already collected, in its own zone, and still within their deadline. A project that adds no classrooms, or has been ruled ineligible, uses none.
2. Spending uses the oldest money first, and never goes uncovered while there's money that it may use.
3. Every cent collected is spent, held or refunded, counting what's taken off for a debt as refunded, and no cent is refunded twice. Paying a refund that's listed on that day changes no other.
4. Nothing is held past its deadline: it goes back, with interest, to the person whom the local rules name.
5. An amended permit pays current rates only on what was added, and unchanged homes keep their original rate. Getting back what a home gave up isn't an addition.
6. Making a home cheaper and then changing it back never leaves its fee lower than it was.
7. A lowered fee gives back only what the district has beyond the new fee.
8. A builder is never billed for money that it has paid toward that home and not had freed or refunded as overpaid.
9. An overpayment that a report listed can be recorded as paid on a later day, whatever plans or bounces came between, unless that money has already gone back. The one exception is a refund that was listed while only some of its permit's bounces had been entered, which is refused if it's good only with just that mix.
10. Overpaid money that has been paid back pays for no home.
11. A payment that names homes never pays for any other, so no other home's owner receives its money.
12. Renumbering a home changes no fee, balance, refund or recipient, only the id that's shown. An id never passes to another home.
13. From the day that it bounces, a payment pays for no home and covers no spending.
14. Every cent refunded as overpaid from a bounced check is either listed as owed back or taken off its payer's refunds, and only once.

## Other rules

### Reports
- A report is for the end of its day. Later plans, payments, bounces, sales, spending, rulings and paid refunds play no part in it.
- On one day, a permit's plan comes first, then its payments, and then its paid refunds, by payment id and as they're listed. Spending uses one day's payments in order of permit id and then payment id, and projects spend in order of id.
- A payment's `pays_for` is how much of each home's fee it settles, counting money that went back unspent. It leaves out amounts of 0, and is in order of id as text, so "lot 10" comes before "lot 2". If more than a lowered fee has been paid, the oldest payments are the ones that count, so a newer one may show nothing for a home whose money it holds.
- The JSON always ends with `owed_back`, but the printed report leaves that section out if it's empty.

### Records that are refused
- Whatever the report's day, these are refused, even in a payment that has bounced:
  - A `was` that isn't in the plan just before or that two homes claim, a new id that an earlier plan had, or an old id in that plan or a later one. So a home's `was` can't be its own id.
  - Two sales of one home on one day, even to one buyer.
  - A list of `homes` that's empty, has an id that's in none of the permit's plans, or names a home twice, by any of its ids.
  - A `bounced` that's before the payment's own date.
- Records are also refused if an amount or a total passes about $92 quadrillion, or a deadline passes the year 9999.

### Fees
- A home's rates are those in force on the date of the plan that adds it, and not on the date of payment.
- A redesign is judged for each home, by pricing the new design and the one that it's priced from at current rates. A dearer one adds the difference. So if two lots swap designs, or a lot gets a new id with no `was`, the permit pays current rates though it has the same homes as before.
- A redesign that costs the same doesn't change the fee, or shield a later one, so a design can come back at a lower fee by way of two ties.
- A cheaper design undoes the latest addition first, at the rates that were charged for it. An earlier charge is lowered only if, at those rates, the design costs less than the one that was added to. If its kind had no rate back then, that kind's first rate stands in.
- Once a home has been made cheaper, the design and charges that it had just before are remembered. Each later design is priced as if the home had gone straight to it from those, on the new plan's day, so the same design owes its earlier fee. That lasts until a plan gives the home that design again, or one that current rates price at least as high. A plan that leaves the home unchanged doesn't end it, whatever the rates have done.
- A redesign needs `square_feet` for the design that it's priced from if today's rate for it goes by area, and for a cheaper new one if an earlier rate that it's priced at did. Going back to a remembered design needs none.
- Each plan's change in a fee is listed on its own day, as an extra charge or a lowered fee, even if it only restores the fee.
- A renumbered home keeps its fee, rates, remembered design, place in line, payments, owner and paid refunds. Sales, `homes` and paid refunds may use any of its ids, whatever their dates. A report uses the id that it has on the report's day, or had when it was removed, but a plan that can't be priced is refused under the id in that plan.
- A home that's removed and later put back is a new home: it pays current rates, and is paid for after the homes that are already there. It keeps its owner, and the payments that name it may pay for it.

### Which homes a payment pays for
- An unmarked payment covers unpaid homes one at a time, in the order in which they joined the permit. Those that join in one plan go by their first ids, so if lot 1 became lot 9, and comes back along with a new lot 5, it's paid for first. A charge that hasn't been paid is listed as unpaid, and can't be spent.
- What's left of a marked payment is overpaid, even while other homes are unpaid. But on arrival, and only then, it takes the place of unmarked money that pays for its homes and is within its deadline: homes in the order listed, and the newest payment first. It takes no more than the permit's other homes have unpaid, and the freed money covers those at once.
- A lowered fee frees what the district has kept or spent for that home beyond the new fee, counting all of its payments together, and the newest first, marked or not. The spending is matched again, and the district must find other money for whatever no fee covers.
- Money that went back unspent still counts toward its home until the home is removed, so it's never charged again. But it's no longer the district's: if a $4,000 fee has had $1,600 returned to the owner, and falls to $3,000, the payer gets nothing.
- Money that's freed, or paid beyond the fees, pays the same permit's other charges while it's within its deadline, and keeps that deadline. Marked money goes first, though only to its own homes, including one that a later plan adds. Then comes unmarked money, each with the oldest payment first. While it pays for no home it's listed as overpaid, goes back to its payer, and isn't matched to spending.

### Spending
- A payment's deadline is its anniversary after `years_to_spend`, or February 28 for a leap day if that year has none. It can be spent on the day that it's collected and on its deadline, and what's left is due back the next day.
- Spending is never made up from later payments, and takes no notice of marks. An overpayment that later pays for an addition may cover spending from before the addition, since the money had been collected.
- A ruling undoes all of the project's spending, even what came before it. Money that is then unspent and past its deadline is refunded, with no more time to spend it.

### Refunds that are owed
- A payment's unspent money is divided among its homes in proportion to what the district has kept, or has returned unspent, for each. Odd cents go to the largest remainders, or in a tie to the id that it first paid for.
- Each owner is owed that share, less what has been paid for the home. If a later change leaves one with more than a share, the others bear the shortfall in equal amounts, with odd cents from the last.
- A home's owner is its latest buyer on the day of the report, or the developer if it hasn't been sold.
- Interest is simple, on a 365-day year, from the payment to the day of the report, at one rate for all payments. It's rounded half up for each refund, and paid on top of the fees.

### Unspent refunds that have been paid
- A paid refund of either kind is a fact: that money is never spent or refunded again, even if a later change means that it needn't have gone back.
- An unspent refund is refused if it isn't after the deadline, or is for more than the payment, or its home, has left on its day.
- Unless they're marked `despite_spending`, such refunds are also refused if they come to more than was unspent on the deadline, given the rulings up to the day of the report, or to more than a home's share of that, rounded up. If they are marked, the spending moves to newer payments, whose owners get less back.
- One that names no home counts against all of the payment's homes, each for its part. If the rules name owners and the payment has several homes, it's refused whenever they're owed more, as after a later ruling.

### Overpaid refunds that have been paid
- An overpaid refund is accepted if, on these records, the payment had that much overpaid on the refund's day or an earlier one, after taking off its overpaid refunds since then. A larger one is refused, unless a bounce allows it. Money that's freed and used at once was never overpaid. Nor is money that rule 7 keeps, so its refund is refused even if an older version listed it and the district has paid it.
- It comes first from what's still overpaid, and then from the charges that the payment paid most recently. Those are unpaid again from the refund's day, and spending is matched again without that money. The permit's other overpaid money covers them after each refund, so paying one in two parts can change whose home is paid for.
- It passes over money that has gone back unspent, and is refused if too little is left in the charges that the payment has paid since it was overpaid. So if the overpaid money went to lot 2, and then back to lot 2's owner, lot 1's money isn't touched, except as a bounce allows below.
- If unspent fees go to the payer, a refund that's refused only for that is accepted when that much of the payment is still owed to the payer. It then comes from the latest charges, whether or not they have gone back, and what had gone back for them is divided among the payment's homes again.
- What's still owed goes by the spending as it stood on the deadline, given the rulings up to the day of the report. After a bounce in the permit, or one in its zone since that deadline, it's enough that that much of the payment hasn't gone back. So a few refunds are accepted that no longer show as owed. If an old invoice shows that the money was spent, the refund is refused until the unspent one is given another `home`.

### Bounced checks
- A check bounces whole, and that changes no fee and adds no penalty. Money that made way for it is back where it was.
- Its payer owes back the principal of its overpaid refunds so far, without interest. They're taken as recorded, even if they were never due. Its unspent refunds are left out.
- That debt comes off the principal of the same payer's overpaid refunds on the same permit, with the oldest payment and the oldest bounced check first. A check's age goes by its own date and then its id, and not by when it bounced. Only what's left is listed, and earns interest.
- What's taken off is still overpaid in every other way. It may be recorded as paid back, and it pays for a later charge, and either way the debt is owed again.
- Another payment's unspent refund is judged as if the check had never been made. So it's refused if its money now counts as spent, or no longer pays for the home that it names.
- Another payment's overpaid refund is accepted if it would be with all of the permit's bounces entered, on the day before one of them, or with none entered. No other mix is tried. The last two apply only to a permit whose refunds are refused without them, and if they're refused with both, they're tried with nothing carried over. That can change which home an earlier refund came from.
  - What could be paid back on the day before a bounce is carried over, even if it's paid after the bounce, or is more than would have been overpaid without that check. From the bounce on, that money is taken to be in the charges that its payment had paid most recently, so it's lost if those go back unspent. An unspent refund from before the bounce doesn't hold it to those charges, so a bounce after an unspent refund can let a late overpaid refund come out of another home's money.
  - A refund that would be good with no bounce entered stands if its payment's earlier refunds would be too. Another payment's refund that wouldn't be is left out when that's judged. It comes from what's still overpaid, and then from any of the payment's charges, the most recent first. If unspent fees go to owners, it passes over money that has gone back unspent. If they go to the payer, one that's good only in this way comes from the latest charges even if they've gone back.
