# Notes

## Open questions
None.

## Rules that must always hold
### Shares and earnings
1. A contract's shares add up to its price in whole cents, and are in proportion to the list prices.
2. No line earns more than its share, and a finished line has earned all of it.
3. Earnings follow the work that counts, down as well as up. A line whose work has all been taken back has earned exactly nothing, and redoing that work, with no amendment between, earns exactly the same cents again.
4. An invoice never earns anything, and work never bills anything. No return or void changes a share, the price or an invoice.
5. The units held at a day's end are those shipped by then, less those returned. On its own date and every later one, no return takes them below zero (409 `over_returned`), and no shipment takes them above the units that the line has now (409 `over_shipped`), even on days when it had more. Voiding a shipment is judged like a return on its date, and voiding a return like a shipment.
6. No line is given a period whose last day is before its contract's signing date, whether it's entered, added or revised (409 `before_signing`).

### Sign-offs
7. A line that needs the customer's sign-off earns nothing until that sign-off is recorded.
8. A sign-off that any close has counted work by is never voided (409 `closed_work`), even if all that work has since been taken back. A close goes by the work at its month's end, so work that all came back within the month doesn't stop the void.
9. While a line has a sign-off that isn't voided, no amendment gives it more units or days than it has now, or an earlier first day than it has now (409 `signed_off`). That work has to be added as a new line. Its period may move later, and earns on the new days with no new sign-off.

### Closes
10. No cent is earned twice or lost between months, so each line's monthly amounts add up to its closed total. Whichever month is closed first, every cent that was earned or billed by its end is reported in it, and in no later month again.
11. A closed month can't be reopened, and its report never changes. It keeps the customers and references that it was closed with.
12. One contract's billing ahead never hides another's unbilled work.

### Amendments
13. An amendment leaves each line what closed months earned, and divides the rest in true proportion to the list value of the work that's left, in whole cents that add up to the price. That value is the line's list price times the fraction of its work that closed months haven't counted, and isn't rounded.
14. No amendment drops a day that a close counted, even for other days in its place (409 `closed_work`). None leaves a line fewer units than the last close counted, or than are held on any day of an open month (409 `over_shipped`).
15. No amendment cancels shipped units or progress that await a sign-off, whichever month they're dated in. Nor does it cancel a delivery or progress line if the work that counts on any day of an open month is more or less than the last close counted. Both get 409 `open_work`.

### References and corrections
16. No two contracts have the same reference at once, even when requests race.
17. No new reference begins or ends with a character that can't be seen, or has a control character anywhere. It gets 400.
18. A correction changes no price, share, earnings, record or invoice.

### Who may write
19. Only finance enters contracts, corrections, amendments, invoices and closes, and only delivery staff record work and sign-offs.
20. Once a token has been replaced, nothing more is written with it, even by a request that had already begun. The replacement waits for a write that the account is in the middle of, such as a close, and the account's writes that are still waiting their turn get 401.

### Saved data
21. Whatever an earlier release saved can still be read, amended, corrected and closed.
    - A period that breaks rule 6, or a line that outgrew its sign-off, goes on earning. An amendment may leave it as it is, even while revising its list price.
    - A reference that breaks rule 17 stays, and a search finds it, but a correction can't send it again.
    - A line whose period has lost days that a close counted can't be canceled until it's revised to have them again.
    - A report from before `taken_back_in_month_cents` shows that as 0.

## Other rules
### Contracts
- **Limits.** An amount is at most 10^12 cents. A contract's price may be 0, but a list price is at least a cent. A line has at most 10^9 units. A contract has at most 200 lines, 2,000 invoices and 10,000 records that aren't voided.
- **Time zone and currency.** Days and months are UTC's, and all contracts share one currency.
- **Rounding.** A price's odd cents go to the lines that lost the most by rounding down, and to the earlier on a tie. Each amendment gives them out afresh, so one that changes nothing can move a few. A line's running total is rounded down, and its last piece of work earns whatever is left.
- **Characters that can't be seen** are Unicode's spaces, control characters, format characters and default ignorables, and U+2800. A customer, `signed_by`, reason or note that has no others gets 400, and so does such a name of a line or an account.
- **A correction** may be made any number of times, and the last one wins. It needs no `version` and doesn't raise it, and a field that's null gets 400. It shows in every month that's closed after it, even one that had already ended. A reference that it gives up is free for any contract, so two months' reports may show it for different ones.

### Work and invoices
- **Dates.** Nothing can be dated in the future, or before its contract was signed, apart from days of a line's period. Days before the signing are earned in the contract's first close.
- **Late entries.** A contract, a record or an invoice that's dated in a closed month keeps its date, and counts in the first open month. So does the difference that's made by voiding such a record.
- **A sign-off** is once for a whole line, and may come before the work is finished. It covers units that ship again. It counts in the month of the date that it bears, if that's still open when it's recorded. Until then, the line's whole share counts as still to be delivered, and an amendment redistributes all of it.
- **Progress** can't fall from one date to the next. To lower it, void the report.
- **Work that's taken back** is again value still to be delivered. Below the work that was closed at the contract's latest amendment, a line has earned the cents that the amendment kept for it, times the work that counts, over the work that was closed then, rounded down.
- **Invoices.** There's no billing plan: finance records each stage's invoice when it's issued. A reference is used once on a contract, even if its invoice is credited in full, but another contract may use it too. No invoice may take the total billed above the price, and no credit note may take it below zero, on its own date or any later one.

### Closes
- **Closes go in order,** from the month in which the earliest contract was signed. A month can be closed once it has ended.
- **An opening close** may be for that earliest month or any later one that has ended. Earlier months have no report, and can never be closed. Once there's a close, `opening` makes no difference.
- **Open months** are all those after the latest close, even for a contract that it didn't list. A day's work is what stands at that day's end, so a line that loses and regains work within a month has nothing taken back in it.
- **Settled contracts.** One that was fully earned and billed before a month began stays in that month's totals. It isn't listed, unless its price or its total billed has changed since it last was, or the month counts more or less of its work.

### Amendments
- **An amendment has no date,** and applies to every month that's still open. To keep it out of a month that has just ended, close that month first.
- **The price** can't rise if all of the work is in closed months, unless the amendment adds or extends a line. It may be cut below what has been billed, and the difference shows as billed ahead until it's credited.
- **Revising a line** can change its list price, units or period, but not how it's earned or whether it needs a sign-off.
- **Canceling a line** leaves it only what closed months earned. A line that's earned by the day can be canceled with or without its sign-off, and loses the days that no close has counted. To keep those, revise its last day instead. Any void on a canceled line gets 409 `canceled`, even a sign-off's. It shows `awaits_sign_off: false`, and its `needs_sign_off` as entered.
