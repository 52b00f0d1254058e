# Notes

## Open questions about the spec
Each has been decided as it says here, and the owner may want it otherwise.

- **What if the latest charge's money has gone back unspent, when an overpayment is paid back late?** The refund moves on to earlier charges, but only to those that the payment has paid since it was overpaid. So if the $1,000 that was overpaid went to lot 2, and then back to lot 2's owner, the refund is refused, though lot 1's money is still there. The alternative is to take lot 1's, and leave it owing.
- **Should a redesign that costs the same shield a later one?** It doesn't, so a design can come back at a lower fee by way of two ties. A $1,000 flat becomes a loft when both cost $1,500, and then a flat again, with or without cheaper designs in between. If it's made that loft again once lofts are cheaper, that's a reduction, to what the loft cost at the flat's old rates. The alternative is to keep, for each design, the highest fee that it has had.

## Rules that must always hold
1. Spending uses only fees that were already collected, in its own zone, and still within their deadline.
2. Spending uses the oldest money first, and never goes uncovered while there's money that it may use.
3. A project that adds no classrooms, or has been ruled ineligible, uses no fees.
4. Every cent collected is spent, held or refunded, and no cent is refunded twice. Paying a refund that's listed on that day changes no other.
5. An amended permit pays current rates only on what was added. Getting back what a home gave up isn't an addition.
6. Unchanged homes keep their original rate.
7. Nothing is held past its deadline: it goes back, with interest, to the person whom the local rules name.
8. Making a home cheaper and then changing it back never leaves its fee lower than it was.
9. An overpayment that a report listed can be recorded as paid on a later day, whatever plans came between, unless that money has already gone back.
10. Overpaid money that has been paid back pays for no home.

## Other rules
- A report is for the end of its day. Later plans, payments, sales, spending, rulings and paid refunds play no part in it.
- The library takes both the rates and the payments. A charge that hasn't been paid is listed as unpaid, and can't be spent.
- A home's rates are those in force on the date of the plan that adds it, and not on the date of payment.
- What a redesign adds is the difference between the new design and the one that it's priced from, both at current rates.
- What's added is judged for each home, by its id. So if two lots swap designs, or a lot is renamed, the permit pays current rates though it has the same homes as before.
- Current rates decide whether a redesign is dearer or cheaper. If they price both designs the same, the fee doesn't change.
- A redesign needs `square_feet` for the design that it's priced from if today's rate for it goes by area, and for a cheaper new one if an earlier rate that it's priced at did. Going back to a remembered design needs none.
- A cheaper design undoes the latest addition first, at the rates that were charged for it. An earlier charge is lowered only if, at those rates, the design costs less than the one that was added to. If its kind had no rate back then, that kind's first rate stands in.
- Once a home has been made cheaper, the design and charges that it had just before are remembered. Each later design is priced as if the home had gone straight to it from those, on the new plan's day, so the same design owes its earlier fee. That lasts until a plan gives the home that design again, or one that current rates price at least as high. A plan that leaves the home unchanged doesn't end it, whatever the rates have done.
- Each plan's change in a fee is listed on its own day, as an extra charge or a lowered fee, even if it only restores the fee.
- A home that's removed and later put back is a new home: it pays current rates, and is paid for after the homes that are already there. Sales are recorded by id, so it keeps its owner.
- A payment covers unpaid homes one at a time, in the order in which they joined the permit, and by id within one plan. It can't be marked for a particular home.
- A lowered fee first cancels what's unpaid for that home, and then frees the newest payment for it.
- A fee is lowered even if it has been spent. The spending is matched again, and the district must find other money for whatever no fee covers.
- If a fee is lowered after some of it went back unspent, the payer gets back only what the district has beyond the new fee. So if a $4,000 fee has had $1,600 returned to the owner, and falls to $3,000, the payer gets nothing.
- Money that's freed, or paid beyond the fees, pays the same permit's other charges while it's within its deadline, and keeps that deadline. While it pays for no home it's listed as overpaid, goes back to its payer, and isn't matched to spending.
- An overpayment that later pays for an addition may cover spending from before the addition, since the money had been collected.
- A payment's deadline is its anniversary after `years_to_spend`, or February 28 for a leap day if that year has none. The rules have one period and one interest rate for all payments.
- Money can be spent on the day that it's collected, and on its deadline. What's left is due back the next day. Spending that it didn't cover is never made up from later payments.
- A ruling undoes all of the project's spending, even what came before it. Money that is then unspent and past its deadline is refunded, with no more time to spend it.
- On one day, payments are used in order of permit id and then payment id, and projects spend in order of id.
- The local rules must say who receives an unspent fee: the home's owner, or whoever paid.
- A payment's unspent money is divided among its homes in proportion to what the district has kept, or has returned unspent, for each. Odd cents go to the largest remainders, or in a tie to the id that it first paid for.
- Each owner is owed that share, less what has been paid for the home. If a later change leaves one with more than a share, the others bear the shortfall in equal amounts, with odd cents from the last.
- A home's owner is its latest buyer on the day of the report, or the developer if it hasn't been sold.
- Interest is simple, on a 365-day year, from the payment to the day of the report. It's rounded half up for each refund, and paid on top of the fees.
- A paid refund is a fact: that money is never spent or refunded again, even if a later change means that it needn't have gone back.
- A paid unspent refund that names no home counts against all of the payment's homes, each for its part. If the rules name owners and the payment has several homes, it's refused whenever they're owed more, as after a later ruling.
- A fee that went back unspent isn't charged again.
- A paid overpaid refund is accepted if, on these records, the payment had that much overpaid on the refund's day or an earlier one, after taking off its overpaid refunds since then. A larger one is refused. Money that a plan frees and uses at once was never overpaid.
- It comes first from what's still overpaid, and then from the charges that the payment paid most recently. Those are unpaid again from the refund's day, and are covered like any others: by the permit's other overpaid money, or by later payments. Spending is matched again without that money.
- It passes over money that has gone back unspent, and is refused if too little is left in the charges that the payment has paid since it was overpaid.
- On one day, a permit's plan comes first, then its payments, and then its paid refunds, by payment id and as they're listed.
- A paid unspent refund is refused if it's for more than the payment, or its home, has left on its day, or if it isn't after the deadline.
- Paid unspent refunds are also refused if they come to more than was unspent on the deadline, given the rulings up to the day of the report, or to more than a home's share of that, rounded up. One that's marked `despite_spending` is accepted, and the spending is matched again without that money. It moves to newer payments, whose owners get less back.
- Records are refused if an amount or a total passes about $92 quadrillion, or a deadline passes the year 9999.
