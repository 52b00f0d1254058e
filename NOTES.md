# Notes

## Open questions about the spec
Each has been decided as it says here, and the owner may want it otherwise.

- **What if a refund was listed while only some of a permit's bounces had been entered?** It's accepted if it would be with all of them entered, with none, or on the day before one. So if one bounce is entered on time and a later one isn't, a refund that needs just that mix is still refused. The alternative is to try every mix, or to record the day on which each bounce was entered.
- **When is a payment "still owed to its payer", for an overpaid refund that follows an unspent one?** It goes by the spending as it stood on the deadline, and spending is ignored after a bounce that may have added to it, as the rules below say. So a few refunds are accepted that no longer show as owed, which seemed better than stopping the report. If an old invoice later shows that the money was spent, the refund is refused until the unspent one is given another `home`.
- **What if the district has paid a developer a refund that was wrongly listed as overpaid, when a fee paid with several checks was lowered?** Under rule 16 that money was never overpaid, so the refund is refused. The alternative is to accept it, and list it as owed back.

## Rules that must always hold
1. Spending uses only fees that were already collected, in its own zone, and still within their deadline.
2. Spending uses the oldest money first, and never goes uncovered while there's money that it may use.
3. A project that adds no classrooms, or has been ruled ineligible, uses no fees.
4. Every cent collected is spent, held or refunded, counting what's taken off for a debt as refunded, and no cent is refunded twice. Paying a refund that's listed on that day changes no other.
5. An amended permit pays current rates only on what was added. Getting back what a home gave up isn't an addition.
6. Unchanged homes keep their original rate.
7. Nothing is held past its deadline: it goes back, with interest, to the person whom the local rules name.
8. Making a home cheaper and then changing it back never leaves its fee lower than it was.
9. An overpayment that a report listed can be recorded as paid on a later day, whatever plans or bounces came between, unless that money has already gone back.
10. Overpaid money that has been paid back pays for no home.
11. A payment that names homes never pays for any other, so no other home's owner receives its money.
12. Renumbering a home changes no fee, balance, refund or recipient, only the id that's shown. An id never passes to another home.
13. Records with no `homes`, `was` or `bounced` get the report that they got before those existed, apart from `pays_for`, an empty `owed_back`, and what rules 9, 16 and 17 change.
14. From the day that it bounces, a payment pays for no home and covers no spending.
15. Records with no `bounced` get the report that they got before it existed, apart from an empty `owed_back` and what rules 9, 16 and 17 change. So does any day before a bounce.
16. A lowered fee gives back only what the district has beyond the new fee.
17. A builder is never billed for money that it has paid toward that home and not had freed or refunded as overpaid.
18. Every cent refunded as overpaid from a bounced check is either listed as owed back or taken off its payer's refunds, and only once.

## Other rules
- A report is for the end of its day. Later plans, payments, bounces, sales, spending, rulings and paid refunds play no part in it.
- The library takes both the rates and the payments. A charge that hasn't been paid is listed as unpaid, and can't be spent.
- A home's rates are those in force on the date of the plan that adds it, and not on the date of payment.
- What a redesign adds is the difference between the new design and the one that it's priced from, both at current rates.
- What's added is judged for each home. So if two lots swap designs, or a lot gets a new id with no `was`, the permit pays current rates though it has the same homes as before.
- A home with a `was` is the same home. It keeps its fee, rates, remembered design, place in line, payments, owner and paid refunds, and a new design is priced as any redesign.
- Sales, `homes` and paid refunds may use any of a home's ids, whatever their dates or the report's. A report calls it by the id that it has on the report's day, or had when it was removed. A plan that can't be priced is refused under the id in that plan.
- Whatever the report's day, these are refused: a `was` that isn't in the plan just before or that two homes claim, a new id that an earlier plan had, an old id in that plan or a later one, and two sales of one home on one day, even to one buyer.
- A `was` that's the home's own id is refused, as an old id that's still in the plan.
- Current rates decide whether a redesign is dearer or cheaper. If they price both designs the same, the fee doesn't change.
- A redesign that costs the same doesn't shield a later one, so a design can come back at a lower fee by way of two ties.
- A redesign needs `square_feet` for the design that it's priced from if today's rate for it goes by area, and for a cheaper new one if an earlier rate that it's priced at did. Going back to a remembered design needs none.
- A cheaper design undoes the latest addition first, at the rates that were charged for it. An earlier charge is lowered only if, at those rates, the design costs less than the one that was added to. If its kind had no rate back then, that kind's first rate stands in.
- Once a home has been made cheaper, the design and charges that it had just before are remembered. Each later design is priced as if the home had gone straight to it from those, on the new plan's day, so the same design owes its earlier fee. That lasts until a plan gives the home that design again, or one that current rates price at least as high. A plan that leaves the home unchanged doesn't end it, whatever the rates have done.
- Each plan's change in a fee is listed on its own day, as an extra charge or a lowered fee, even if it only restores the fee.
- A home that's removed and later put back is a new home: it pays current rates, and is paid for after the homes that are already there. Sales and `homes` go by id, so it keeps its owner, and the payments that name it may pay for it.
- A renumbered home that's put back goes by its first id among the homes that join in that plan. If lot 1 became lot 9, and comes back along with a new lot 5, it's paid for first.
- An unmarked payment covers unpaid homes one at a time, in the order in which they joined the permit, and by id within one plan.
- A payment with `homes` is marked, and pays for those alone, in the order listed. What's left is overpaid, even while other homes are unpaid. Whatever the report's day, it's refused if the list is empty, has an id that's in none of the permit's plans, or names a home twice, by any of its ids.
- If a marked payment has money left on arrival, it takes the place of unmarked money that pays for its homes and is within its deadline: homes in the order listed, and the newest payment first. It takes no more than the permit's other homes have unpaid. The freed money covers those at once, as if a lowered fee had freed it, and keeps its deadline. This happens only on arrival.
- A lowered fee frees what the district has kept or spent for that home beyond the new fee, counting all of its payments together. The newest payment's is freed first, marked or not.
- A fee is lowered even if it has been spent. The spending is matched again, and the district must find other money for whatever no fee covers.
- Money that went back unspent is no longer the district's. So if a $4,000 fee has had $1,600 returned to the owner, and falls to $3,000, the payer gets nothing, however many checks paid it.
- Money that's freed, or paid beyond the fees, pays the same permit's other charges while it's within its deadline, and keeps that deadline. Marked money pays only those of its own homes, including the first fee of one that a later plan adds. While it pays for no home it's listed as overpaid, goes back to its payer, and isn't matched to spending.
- Whenever overpaid money covers charges, marked money goes first, and then unmarked, each with the oldest payment first. Spending takes no notice of marks.
- An overpayment that later pays for an addition may cover spending from before the addition, since the money had been collected.
- A payment's deadline is its anniversary after `years_to_spend`, or February 28 for a leap day if that year has none. The rules have one period and one interest rate for all payments.
- Money can be spent on the day that it's collected, and on its deadline. What's left is due back the next day. Spending that it didn't cover is never made up from later payments.
- A ruling undoes all of the project's spending, even what came before it. Money that is then unspent and past its deadline is refunded, with no more time to spend it.
- On one day, payments are used in order of permit id and then payment id, and projects spend in order of id.
- The local rules must say who receives an unspent fee: the home's owner, or whoever paid.
- A payment's unspent money is divided among its homes in proportion to what the district has kept, or has returned unspent, for each. Odd cents go to the largest remainders, or in a tie to the id that it first paid for.
- Each owner is owed that share, less what has been paid for the home. If a later change leaves one with more than a share, the others bear the shortfall in equal amounts, with odd cents from the last.
- A home's owner is its latest buyer on the day of the report, or the developer if it hasn't been sold.
- Interest is simple, on a 365-day year, from the payment to the day of the report. It's rounded half up for each refund, and paid on top of the fees.
- A paid refund is a fact: that money is never spent or refunded again, even if a later change means that it needn't have gone back.
- A paid unspent refund that names no home counts against all of the payment's homes, each for its part. If the rules name owners and the payment has several homes, it's refused whenever they're owed more, as after a later ruling.
- A fee that went back unspent isn't charged again, even if it falls and then rises. That money counts toward its home until the home is removed.
- A paid overpaid refund is accepted if, on these records, the payment had that much overpaid on the refund's day or an earlier one, after taking off its overpaid refunds since then. A larger one is refused, unless a bounce lets it off, as below. Money that's freed and used at once was never overpaid.
- It comes first from what's still overpaid, and then from the charges that the payment paid most recently. Those are unpaid again from the refund's day, and are covered like any others: by the permit's other overpaid money, or by later payments. Spending is matched again without that money.
- It passes over money that has gone back unspent, and is refused if too little is left in the charges that the payment has paid since it was overpaid. So if the overpaid money went to lot 2, and then back to lot 2's owner, lot 1's money isn't touched.
- If unspent fees go to the payer, a refund that's refused only for that is accepted when that much of the payment is still owed to the payer. It then comes from the latest charges, whether or not they have gone back, and what had gone back for them is divided among the payment's homes again.
- What's still owed goes by the spending as it stood on the deadline, given the rulings up to the day of the report. After a bounce in the permit, or one in its zone since that deadline, it's enough that that much of the payment hasn't gone back.
- From the day that a payment bounces, reports are worked out as if it had never been made, so money that made way for it is back where it was. A bounce changes no fee, and adds no penalty.
- Its payer then owes back the principal of its overpaid refunds so far, without interest. They're taken as recorded, even if they were never due. Its unspent refunds are left out.
- That debt comes off the principal of the same payer's overpaid refunds on the same permit, with the oldest payment and the oldest bounced check first. A check's age goes by its own date and then its id, and not by when it bounced. Only what's left is listed, and earns interest.
- What's taken off is still overpaid in every other way. It's refunded in the balances, it may be recorded as paid back, and it pays for a later charge. In those last two cases the debt is owed again.
- A check bounces whole, on its own date or a later one. Whatever the report's day, an earlier `bounced` is refused, and a bounced payment's `homes` are checked like any other's.
- An overpaid refund that would have been accepted on the day before a bounce is still accepted, even if it's paid after the bounce, or is larger than the payment would have had overpaid without that check. The charges that it comes from are unpaid again. From the bounce on, that money is taken to be in the charges that its payment had paid most recently, so only the next rule lets it be paid back once those have gone back unspent.
- An overpaid refund is also accepted if it would be with none of the permit's bounces entered, and so would its payment's earlier refunds. Another payment's refund that wouldn't be is left out when that's judged. It comes from what's still overpaid, and then from any of the payment's charges, the most recent first, passing over money that has gone back unspent.
- Another payment's unspent refund is judged as if the check had never been made. So it's refused if its money now counts as spent, until it's marked `despite_spending`. It's also refused if its money no longer pays for the home that it names, until its `home` is changed or left out.
- On one day, a permit's plan comes first, then its payments, and then its paid refunds, by payment id and as they're listed.
- A paid unspent refund is refused if it's for more than the payment, or its home, has left on its day, or if it isn't after the deadline.
- Paid unspent refunds are also refused if they come to more than was unspent on the deadline, given the rulings up to the day of the report, or to more than a home's share of that, rounded up. One that's marked `despite_spending` is accepted, and the spending is matched again without that money. It moves to newer payments, whose owners get less back.
- Records are refused if an amount or a total passes about $92 quadrillion, or a deadline passes the year 9999.
- A payment's `pays_for` is how much of each home's fee it settles, counting money that went back unspent, and leaves out amounts of 0. It's in order of id, compared as text, so "lot 10" comes before "lot 2".
- A home's `pays_for` amounts total its fee less what's unpaid. If more than a lowered fee has been paid, the oldest payments are the ones that count, so a newer one may show nothing for a home whose money it holds.
