# Reviews
Bugs 1 to 3 below have since been fixed, and so have items 1 and 2. The owner has accepted item 4 as a rule.

## 2027-01-09, of bb34a35
Two bugs, both in a fee that's lowered after some of it went back unspent. I found none in bounced checks.

**What I tried**, through the built command:
- 60,000 random histories of one permit, with redesigns, removals, marked payments, bounces, spending, rulings, and listed refunds paid that day or later. None panicked. Paying a listed refund changed no other, and late overpaid refunds were accepted. A bounce gave the report of the records without that check, whenever those were accepted. The only refusals were the third open question's.
- Odd amounts, dates and names, repeated keys, a file cut short or given twice, the report piped back in, and a full disk.
- Renumbered lots along with sales and paid refunds, the days around a deadline, and a leap day.
- The 160,000-home district, and a permit of 5,000 homes with 50 bounce dates (5 s) or 200 (32 s).

### Bug 1. A developer is billed again for a fee that was paid in full
Oak pays $4,000 for a house, and $1,600 goes back unspent to its owner. The house is made a row house, and then a house again. Run this with `--as-of 2025-07-01`:

    {"rules": {"years_to_spend": 5, "interest_percent": 3, "unspent_goes_to": "owner",
       "zones": {"north": {"rates": [{"kind": "house", "from": "2015-01-01", "per_home": 4000},
                                     {"kind": "row", "from": "2015-01-01", "per_home": 3000}]}}},
     "permits": {"oak": {"zone": "north", "developer": "Oak",
       "plans": {"2020-02-01": {"lot 1": {"kind": "house"}},
                 "2025-06-01": {"lot 1": {"kind": "row"}},
                 "2025-07-01": {"lot 1": {"kind": "house"}}},
       "payments": {"R-1": {"date": "2020-02-01", "amount": 4000, "refunded": [
         {"date": "2025-03-01", "reason": "unspent", "principal": 1600, "home": "lot 1"}]}},
       "sales": {"lot 1": {"2021-01-01": "Ann"}}}},
     "projects": {"wing": {"zone": "north", "classrooms_added": 2,
       "spending": [{"date": "2021-01-01", "amount": 2400}]}}}

**Right:** nothing is unpaid. Oak paid the whole $4,000 fee, and got nothing back when it was lowered. NOTES.md says "A fee that went back unspent isn't charged again", and "Getting back what a home gave up isn't an addition".

**The program** lists lot 1 under "Fees not yet paid", with 1,000.00 of 4,000.00 unpaid. No report lists a refund to Oak. If Oak pays the bill, the district has collected 5,000.00 for a $4,000 house, and none of it is listed as overpaid.

### Bug 2. If the fee was paid with two checks, the developer gets the owner's refund
The same house is paid for with $3,000 and $1,000 on one day. $1,400 is spent, $1,600 goes back to the owner, and the fee falls to $3,000. Run this with `--as-of 2025-06-01`:

    {"rules": {"years_to_spend": 5, "interest_percent": 3, "unspent_goes_to": "owner",
       "zones": {"north": {"rates": [{"kind": "house", "from": "2015-01-01", "per_home": 4000},
                                     {"kind": "row", "from": "2015-01-01", "per_home": 3000}]}}},
     "permits": {"oak": {"zone": "north", "developer": "Oak",
       "plans": {"2020-02-01": {"lot 1": {"kind": "house"}},
                 "2025-06-01": {"lot 1": {"kind": "row"}}},
       "payments": {"R-1": {"date": "2020-02-01", "amount": 3000, "refunded": [
         {"date": "2025-03-01", "reason": "unspent", "principal": 1600, "home": "lot 1"}]},
                    "R-2": {"date": "2020-02-01", "amount": 1000}},
       "sales": {"lot 1": {"2021-01-01": "Ann"}}}},
     "projects": {"wing": {"zone": "north", "classrooms_added": 2,
       "spending": [{"date": "2021-01-01", "amount": 1400}]}}}

**Right:** Oak gets nothing, and Ann is still owed R-2's $1,000 as unspent. The district has $2,400, which is less than the new fee. NOTES.md gives these very figures: "the payer gets back only what the district has beyond the new fee. So if a $4,000 fee has had $1,600 returned to the owner, and falls to $3,000, the payer gets nothing." With one check for $4,000, the program does list the $1,000 for Ann.

**The program** lists 1,000.00 as overpaid to Oak, with 160.03 of interest, and nothing for Ann. If R-2 is dated 2020-08-01, and so is still in time, Oak gets $1,000 that the district should hold.

### For the owner to decide
Each of these follows README.md or NOTES.md, but could hurt a district. Houses cost $4,000, and there are five years to spend.

1. **A refund from a check that bounces vanishes** (the second open question). A $5,000 check has $1,000 paid back as overpaid, and then bounces. The report says that $4,000 is unpaid and 0.00 was refunded, though the builder now owes $5,000. Nothing warns of it.
2. **A bounce that you hear of late can stop every report.** R-1 bounces on 2020-02-20, and the builder pays again that day. Until the bounce is entered, reports list R-2 as overpaid, and you pay it back on 02-22. Once it's entered, the whole district's report is refused, unless you falsify a date. Had R-2 come a day before the bounce, the refund would stand.
3. **So can an unspent refund that crosses with a plan.** Ann is listed for $4,000 on 2025-02-28 and paid on 03-05, but a plan of 03-01 lowers the fee to $3,000. The records are refused, even with `despite_spending`. An overpaid refund that crosses with a plan is accepted.
4. **So can a bounce after another payment's unspent refund** (the third open question), and one of its cures loses the earlier reports. R-1 made way for a marked check and moved to lot 2, whose owner was refunded, and then the check bounced. With the refund's `home` changed to lot 1, later reports run, but the one for the refund's own day is refused. With `home` left out, both run.
5. **A rate with no amount is taken as free.** Leave out both `per_home` and `per_square_foot`, and each payment for that kind of home is listed for a full refund.
6. **A mistyped amount or date isn't located.** The message is like `"permits.*.payments.*.amount": must have at most 2 digits after the point`, with no permit, payment or line.

## 2027-01-09, a second review, of f19b352
The code is the same as above. I found one more bug, in districts whose unspent fees go to the payer.

**What I tried**, where the first review didn't:
- 25,000 random districts of two zones, with up to three permits that share projects, rates by area that rise and fall, rulings, both rules for who gets an unspent fee, and listed refunds paid that day or later. None panicked, and paying a listed refund on its day changed no other.
- In 10,000 of them, each fee matched a pricing model of my own. Shuffling the file's keys, repeating a plan unchanged, or deleting later plans, payments, sales and bounces changed no report. Splitting or reordering paid refunds did, which led to bug 3 and item 10.
- In the other 15,000, old invoices turned up late, and `despite_spending` always got the records accepted. The printed report agreed with the JSON, and both older versions that rules 13 and 15 speak of gave the same reports.
- The library, copied into a new project as README.md says, with records and a report sent through JSON and back. Keys that differ only by an escape, a link or a folder as the file, and names with control or wide characters.
- A permit of 8,000 homes with 100 plans, 4,000 marked payments for which a deposit makes way, or 8,000 paid refunds. Each took under 2 s.

### Bug 3. Two refunds that were listed together, and paid, stop the whole report
Unspent fees go to the payer. Oak pays $5,000 for a $4,000 house, and $2,400 is spent. The report for 2025-02-28 lists two refunds to Oak: $1,000 overpaid and $1,600 unspent. Both are paid, and recorded as listed. Then a plan dated 2025-01-20 reaches the district, adding lot 2. Run this with `--as-of 2025-03-05`:

    {"rules": {"years_to_spend": 5, "interest_percent": 3, "unspent_goes_to": "payer",
       "zones": {"north": {"rates": [{"kind": "house", "from": "2015-01-01", "per_home": 4000}]}}},
     "permits": {"oak": {"zone": "north", "developer": "Oak",
       "plans": {"2020-02-01": {"lot 1": {"kind": "house"}},
                 "2025-01-20": {"lot 1": {"kind": "house"}, "lot 2": {"kind": "house"}}},
       "payments": {"R-1": {"date": "2020-02-01", "amount": 5000, "refunded": [
         {"date": "2025-03-01", "reason": "unspent", "principal": 1600},
         {"date": "2025-03-05", "reason": "overpaid", "principal": 1000}]}}}},
     "projects": {"wing": {"zone": "north", "classrooms_added": 2,
       "spending": [{"date": "2021-01-01", "amount": 2400}]}}}

**Right:** the records are accepted, with $2,400 spent, $2,600 refunded, and lot 2's whole $4,000 unpaid. Rule 9 says that a listed overpayment can be recorded as paid "whatever plans or bounces came between, unless that money has already gone back". It hasn't: no cent went back twice, and the program's own report for 03-04 says that Oak is still owed $1,000 of R-1.

**The program** exits with 1, and gives no report for the district: "permit oak, payment R-1, refund of 2025-03-05: it's more than the payment had left to refund for that reason". `despite_spending` doesn't help. An unspent refund of just $1 is enough, and a bounce can do it in place of the plan. If both refunds are dated 03-01, they're refused in this order and accepted in the other. It does give the right report if the rules name owners, or if the unspent refund is given `"home": "lot 1"`, which no report listed.

NOTES.md does say that a refund with no home "counts against all of the payment's homes", so this can be read as following its finer rules. I count it as a bug because these rules never list a home, and the owner has asked that a refund which was really paid shouldn't stop the report.

### More for the owner to decide
Each of these follows NOTES.md. A house costs $4,000 and a flat $1,000, there are five years to spend, and unspent fees go to owners.

7. **After the deadline, a developer can take an owner's refund.** Ann is owed her house's whole $4,000. Oak makes it a flat on 2025-06-01, and a house again the next day. On 07-01 Ann is owed only $1,000, while Oak is owed $3,487.48 and billed $3,000. So Oak gains the interest, and the district gets five more years to spend what was Ann's.
8. **So can a plan that leaves out a home which has been sold,** as when it lists only the lots that are still to be built. Ann's $4,000 goes to Oak as overpaid, with $649.97 of interest. Nothing warns that the removed home has an owner.
9. **If rates fall, removing a home for a day wins the lower rate.** Houses fall to $2,500, and Oak gets $1,500 back, with interest, for the same house. Rule 8 stops this for a redesign, but not for a removal.
10. **Paying a late overpaid refund in two parts can change whose home is paid for.** R-1 ($8,000) and R-2 ($4,000) are paid before a plan for two lots, and R-1 is paid back after it. If that's one entry, R-2 pays for lot 1, and goes back unspent to Ann. If it's two of $4,000 on the same day, R-2 pays for lot 2, and goes to Ben.
11. **Shrinking a home can bring an extra charge.** A 2,000 sq ft house at $2 a foot becomes a 1,500 sq ft flat at $1.50. Flats rise to $3, and this one shrinks to 1,400 sq ft. It's priced from the remembered house, so its fee rises from $2,250 to $4,200, though nothing was added.
12. **A change in the local rules rewrites every earlier payment.** If the period goes from five years to six for new fees, entering it also takes Ann's overdue $4,000 off the list of refunds, and shows it as held.

I also tried the two ties that NOTES.md mentions. The fee came back lower, but only to what that design cost when the home was first permitted, which seems harmless.
