# Notes

## Open questions
SPEC.md doesn't settle these. Each says what the service does until the owner decides.

- **Should an amendment have a date?** It has none, and applies to every month that's still open. To keep it out of a month that has just ended, close that month first.
- **Which month does a sign-off count in?** The month of the date that it bears, if that's still open when it's recorded. So one that's dated 30 January and recorded on 2 February counts in January, unless January has been closed.
- **Can earned revenue be taken back,** as for a return? Not once its month is closed. An amendment can't take the price below what closed months earned.
- **What if the price rises when all of the work is in closed months?** That's refused, since no promise is left to earn it on. The amendment has to add or extend a line.
- **Should delivery staff see money?** Anyone who's signed in can read everything. Only writing goes by role.
- **Which time zone and currency?** Days and months are UTC's, and all contracts share one currency.

## Rules that must always hold
1. A contract's shares add up to its price in whole cents, and are in proportion to the list prices.
2. A line that needs the customer's sign-off earns nothing until that sign-off is recorded.
3. No line earns more than its share, and a finished line has earned all of it. No cent is earned twice or lost between months.
4. A closed month's report never changes.
5. An amendment redistributes only the value that hasn't been earned in closed months.
6. An invoice never earns anything, and work never bills anything. One contract's billing ahead never hides another's unbilled work.
7. Only finance enters contracts, amendments, invoices and closes, and only delivery staff record work and sign-offs.
