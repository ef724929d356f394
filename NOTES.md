# Notes

## Open questions
- **Who is charged when an approved document is revised again?** Here the clock stops at approval, and starts again when the next revision is submitted. The days in between are charged to nobody.
- **Does an approval that comes with comments release manufacturing?** Here it does, and its comments have to be answered before any later revision goes out. If the customer wants to see the document again first, the verdict has to be `rejected`.
- **May a new revision overtake one that the customer still has?** Here it waits, since comments may be on their way. To take a revision back, enter the verdict `withdrawn` for it.
- **Calendar days or working days?** Calendar days, since the spec charges every day.

## Rules that must always hold
1. An approval counts only for the revision that the customer reviewed.
2. A manufacturing step is released only when every document that it needs is approved.
3. A revision with unanswered comments is never bundled.
4. Every day between first submission and approval is charged to exactly one side.
5. An issued cover sheet never changes, and its number is never used again.
6. The customer is never sent the same revision twice.
7. A run that is cut short issues a whole bundle or none.
