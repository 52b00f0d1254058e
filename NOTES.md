# Notes

## Open questions about the spec
Each has been decided as it says here, and the owner may want it otherwise.

- **Does spending on the deadline itself count?** The spec says both "before a deadline" and "within their deadline". It counts, and the refund is due the next day.
- **What is "added" when a home is redesigned?** The difference between the new design and the old one, both at current rates.
- **Is a fee lowered if it has been spent already?** Yes. The spending is matched again, and the district must find other money for whatever no fee covers.
- **Who receives an unspent fee?** That differs from place to place, so the local rules must say: the home's owner, or whoever paid.

## Rules that must always hold
1. Spending uses only fees that were already collected, in its own zone, and still within their deadline.
2. Spending uses the oldest money first, and never goes uncovered while there's money that it may use.
3. A project that adds no classrooms, or has been ruled ineligible, uses no fees.
4. Every cent collected is spent, held or refunded, and no cent is refunded twice.
5. An amended permit pays current rates only on what was added.
6. Unchanged homes keep their original rate.
7. Nothing is held past its deadline: it goes back, with interest, to the person whom the local rules name.
