# Notes

## Open questions
None.

## Rules that must always hold
1. A contract's shares add up to its price in whole cents, and are in proportion to the list prices.
2. A line that needs the customer's sign-off earns nothing until that sign-off is recorded.
3. No line earns more than its share, and a finished line has earned all of it. No cent is earned twice or lost between months: each line's monthly amounts add up to its closed total.
4. A closed month's report never changes, so it keeps the customers and references that it was closed with. One from before `taken_back_in_month_cents` shows that as 0.
5. An amendment leaves each line what closed months earned, and divides the rest in true proportion to the list value of the work that's left, in whole cents that add up to the price.
6. An invoice never earns anything, and work never bills anything. One contract's billing ahead never hides another's unbilled work.
7. Only finance enters contracts, corrections, amendments, invoices and closes, and only delivery staff record work and sign-offs.
8. Once a token has been replaced, nothing more is written with it, even by a request that had already begun.
9. Whichever month is closed first, every cent that was earned or billed by its end is reported in it, and in no later month again.
10. No amendment adds units or days to a line that stands signed off, or makes its period begin earlier.
11. A line whose work has all been taken back has earned exactly nothing. Redoing work that was taken back, with no amendment between, earns exactly the same cents again.
12. No return or void changes a share, the price or an invoice.
13. On its own date and every later one, no return takes the units held below zero, and no shipment takes them above the line's units. Nor does voiding either.
14. A sign-off that any close has counted work by is never voided, and a day that a close counted is never dropped.
15. No two contracts have the same reference at once, even when requests race.
16. A correction changes no price, share, earnings, record or invoice.
17. No line is given a period whose last day is before its contract's signing date.
18. No amendment cancels shipped units or progress that await a sign-off.
19. No new reference begins or ends with a character that can't be seen.
20. Whatever an earlier release saved can still be read, amended, corrected and closed.

## Other rules
- **Rounding.** A price's odd cents go to the lines that lost the most by rounding down, and to the earlier on a tie. A line's running total is rounded down, and its last piece of work earns whatever is left.
- **List prices** are for the whole line, and are at least a cent. A contract's price may be 0.
- **Characters that can't be seen** are Unicode's spaces, control characters, format characters and default ignorables, and U+2800. A name, customer, `signed_by`, reason or note that has no others gets 400. That includes the name of a line or an account.
- **References** are compared exactly. One gets 400 if it begins or ends with a character that can't be seen, or has a control character anywhere. One like that which is already saved stays, and a search finds it, but a correction can't send it again. One that a correction gives up is free for any contract, so two months' reports may show it for different ones.
- **A correction** of a customer or a reference isn't an amendment. Any contract takes any number of them, and the last one wins. It needs no `version` and doesn't raise it, doesn't stop a contract from being deleted, and doesn't put a settled one back on a month's list. It shows in every month that's closed after it, even one that had already ended. A field that's null gets 400.
- **Time zone and currency.** Days and months are UTC's, and all contracts share one currency.
- **Reading.** Anyone who's signed in can read everything, including money. Only writing goes by role.
- **Days.** A period includes its first and last days. It may begin before the contract was signed, and those days are earned in its first close. One that ends before then gets 409 `before_signing`, whether its line is entered, added or revised. One like that which is already saved goes on earning, and an amendment may leave it as it is, even while revising the line's list price.
- **Sign-off** is once for a whole line, and may come before the work is finished. Until then, the line's whole share counts as still to be delivered, and an amendment redistributes all of it. It counts in the month of the date that it bears, if that's still open when it's recorded. It covers units that ship again. Once any close has counted work by it, voiding it gets 409 `closed_work`, even if all that work has been taken back.
- **Work that all came back within the month** isn't counted by that month's close, which goes by the work at the month's end. So that close counted nothing by the line's sign-off, and doesn't stop it from being voided.
- **Dates.** Nothing can be dated in the future, or before its contract was signed, apart from days of a line's period. A signing date stays as it was entered.
- **Late entries.** A contract, a record or an invoice that's dated in a closed month keeps its date, and counts in the first open month. So does the difference that's made by voiding such a record.
- **Units held** at a day's end are those shipped by then, less those returned, and are a delivery line's work. Returned units may ship again. A shipment has to fit the units that the line has now, even on days when it had more.
- **Progress** can't fall from one date to the next. To lower it, void the report.
- **Voiding.** A shipment, return or progress report can be voided even after a close counted it. Voiding a shipment is judged like a return on its date (409 `over_returned`), and voiding a return like a shipment (409 `over_shipped`). Any void on a canceled line gets 409 `canceled`, even a sign-off's.
- **Invoices.** There's no billing plan: finance records each stage's invoice when it's issued. A reference is used once on a contract. No invoice may take the total billed above the price, and no credit note may take it below zero, on its own date or any later one.
- **Closes** go in order, from the month in which the earliest contract was signed. A month can be closed once it has ended, and can't be reopened.
- **An opening close** is a first close that's sent with `opening`. It may be for that earliest month or any later one that has ended, and all that was earned or billed before then counts in it. Earlier months have no report, and can never be closed. Once there's a close, `opening` makes no difference.
- **Settled contracts.** One that was fully earned and billed before a month began stays in that month's totals. It isn't listed, unless its price or its total billed has changed since it last was, or the month counts more or less of its work.
- **A line's weight in an amendment** is its list price times the fraction of its work that closed months haven't counted, and isn't rounded. Odd cents are given out afresh, so an amendment that changes nothing can move a few, and more once a close has taken work back. Saved shares stay as they are until the contract's next amendment.
- **Open months** are all those after the latest close, even for a contract that it didn't list. A day's work is what stands at that day's end.
- **An amendment has no date,** and applies to every month that's still open. To keep it out of a month that has just ended, close that month first.
- **Earnings follow the work that counts,** down as well as up. Below the work that was closed at the contract's latest amendment, a line has earned the cents that the amendment kept for it, times the work that counts, over the work that was closed then, rounded down. What's taken back is again value still to be delivered.
- **Taken back in a month** is the sum of the lines' negative amounts for that month, as a positive number. A line that loses and regains work within a month adds nothing to it.
- **An amendment goes by the last close.** It can't take the price below what closed months earned, and value that's taken back is redistributed only once that has been closed.
- **A price can't rise with no work left.** If all of the work is in closed months, the amendment has to add or extend a line.
- **Revising a line** can change its list price, units or period, but not how it's earned or whether it needs a sign-off. Fewer units than the last close counted, or than are held on any day of an open month, get 409 `over_shipped`. It can't drop any day that a close counted, even for other days in its place. While it has a sign-off that isn't voided, more units or days than it has now get 409 `signed_off`, and have to be added as a new line. A line that had already outgrown its sign-off goes on earning.
- **A signed-off period may move later,** if it gets no longer and keeps the days that closes counted. It earns on the new days with no new sign-off. While the sign-off isn't voided, a first day that's earlier than it is now gets 409 `signed_off`, even if the period began then when it was signed off.
- **Canceling a line** leaves it only what closed months earned. A delivery or progress line gets 409 `open_work` if the work that counts on any day of an open month is more or less than the last close counted. One that awaits its sign-off gets that too while its `work_performed` is above 0, whichever month the work is dated in. A line that's earned by the day can be canceled with or without its sign-off, and loses the days that no close has counted. To keep those, revise its last day instead. A canceled line shows `awaits_sign_off: false`, and its `needs_sign_off` as entered.
- **A price may be cut below what has been billed.** The difference shows as billed ahead until it's credited.
- **Replacing a token** waits for a write that its account is in the middle of, such as a close. Its writes that are still waiting their turn get 401.
- **Quotas.** An amount is at most 10^12 cents, and a line has at most 10^9 units. A contract has at most 200 lines, 2,000 invoices and 10,000 records that aren't voided.
