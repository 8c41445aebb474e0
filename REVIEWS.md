# Reviews

## 2027-01-07, at bded377
One small bug. I found no wrong share or earning, no lost write and no panic.

### Bug: a reference can end with an invisible control character, so an invoice is billed twice
**Input.** On a contract `C-1` of 1,000 cents, finance sends these to `POST /contracts/1/invoices`:

    {"reference": "I-1", "dated": "2026-01-12", "amount_cents": 300}
    {"reference": "I-1\u001d", "dated": "2026-01-12", "amount_cents": 300}

U+001D is the separator that barcode scanners send.

**Right answer.** The second gets 400, as it does with U+200B, and 300 is billed. NOTES.md says that a reference "can't begin or end with a space or another character that can't be seen", and is used once on a contract.

**What it did.** Both got 201, and both count as billed, in the contract and in the close. U+0001, U+0008, U+001A, U+001F, U+007F, U+0080, U+2800 and U+FFF9 are accepted too. `POST /contracts` takes `"C-1\u001d"` beside `C-1` in the same way, and `PATCH /contracts/:id` takes such a reference too.

### For the owner to decide
These follow from what NOTES.md or README.md says, so they aren't bugs. I tried each, and each could hurt a user. The worst are first.

1. **Should goods on a canceled line be returnable?** Of 7 units for 1,000 cents, 3 ship, January is closed, and the line is canceled. A return or a void then gets 409 `canceled`, and a price under 428 gets 409 `below_earned`. So those 428 cents stay earned even if the goods come back. Revising the line to 3 units avoids that, but nothing tells finance so.
2. **Should days that were closed by mistake be reversible?** Support for 2026 is mistyped as 2025, and January 2026's close earns all of it. Revising the period, cutting the price and deleting the contract all get 409. Nor can a sign-off on the wrong support line be voided once a close has counted it. Shipments and progress can be taken back, but days never can.
3. **Should a signed-off period be free to move into the past?** After January's close, a signed-off line for all of 2026 was moved to 2025-02-01 through 2026-01-31. February earned the other 916 of its 1,000 cents, for days before the contract was signed, with no new sign-off.
4. **Should a line be cancelable while it has shipped units that await sign-off?** All 7 units of one of two equal lines had shipped. Canceling it at the same price got 201, and moved its 500 cents to the other line, which had shipped that month and so earned them at once. The sign-off then gets 409 `canceled`.
5. **Should an amendment warn that there's something to close first?** One that's sent after January has ended, but before its close, changed January's revenue from 1,000 to 600. And if one of two 500-cent lines is returned and the price is cut to 500 before that's closed, the returned line keeps all 500, and the line that's still to be delivered gets 0.
6. **Should a signing date be correctable?** If 2026-01-01 is mistyped as 2026-10-01, February's shipment gets 409 `before_signing`. Once it has an invoice, the contract can't be deleted either.
7. **Should an opening close need confirming?** One for 2026-11, mistyped for 2026-01, means that January to October can never have reports.
8. **Should reads go on during a long close?** Closing 200,000 contracts took 47 seconds. Twenty invoices that were sent meanwhile got 503 after 30, and none was saved. They held up `GET /contracts/1` for 29 seconds.
9. **Should the database guard more against other programs?** A row that's inserted by hand into `former_details` changed the reference and customer in a closed month's report. Amendments can also be updated or deleted by hand, and a sign-off's `signed_by` changed. The API can do none of these.

### What I tried
All of it was on the built server and Postgres 15. I didn't try an upgrade from an older release.
- **Odd input:** control and invisible characters, references that look like SQL or a query string, years 0 to 10000, extreme ids and line numbers, extra and repeated fields, and bad cursors.
- **Strangers and repeats:** no token, a made-up one, the wrong role, and an `Idempotency-Key` that's repeated after a correction or a deletion.
- **Races and restarts:** about 19,600 random writes in six runs of twelve closes each, from four callers on two copies, one of which was killed 18 times. None got a 500. Each accepted work record was saved once, closed reports never changed, months added up to their totals, and no line had earned without its sign-off.
- **Size:** 204 closes in a row, and 120 contracts at every quota, which closed in 3 seconds. Their other requests took under 0.1. Closing 60,000 contracts of 20 lines took 55 seconds.
- **Stale statistics:** when 20,000 contracts were loaded after a year with only five, the next two closes took 11 and 27 seconds, and 5 after an `analyze`. With 200,000, the first took 68 seconds, and 49 after. I didn't count that as a bug.
- **Direct SQL:** changing closes and kept details, deleting or truncating invoices and records, breaking the sum of shares, and voiding a counted sign-off. All were refused.

## 2027-01-07, second review, at fa84936
No new bug. The one above is still open: a reference that's just U+001D gets 201.

### For the owner to decide
I tried each of these. None breaks a stated rule, but each could hurt a user. The worst are first, and the numbers go on from those above.

10. **Should a rebate on finished work lower revenue?** All 7 units of a 1,000-cent contract ship, are billed, and are closed in January. The customer keeps them, and gets a credit note for 100. Cutting the price to 900 gets 409 `below_earned`. So February and March show 1,000 earned, and 100 as work done ahead of billing, which nobody will ever bill.
11. **Should finance alone be able to earn what awaited a sign-off?** A contract's one line, of 1,000 cents, needs a sign-off and has no work. One amendment cancels it, and adds a line that's earned by the day on 2020-01-01 with no sign-off. January's close then earned all 1,000, though delivery staff had recorded nothing.
12. **Should a correction say who made it?** A contract that has invoices can be given to another customer. If no close has listed it, the old name is gone. The database never keeps who corrected a contract or when, and the log's line doesn't say which contract it was.
13. **Should an admin be able to write as someone else?** The token from `POST /accounts/2/token` let the admin record an invoice with `entered_by: 2`. That route is also the only way to dismiss someone, and it leaves a working token. No route lists the accounts, so the API can't say who account 2 is.
14. **Should an amendment that changes nothing move more than odd cents?** Of two 1,000-cent lines, the first ships and is closed, and the price is cut to 1,100. That line is then returned, and the return is closed. An amendment to the same price, with no other change, moved the shares from 1,000 and 100 to 550 and 550. That follows rule 5, but NOTES.md only warns of "a few" cents.
15. **Should a mistyped invoice be able to keep its number?** `I-1` is entered as 30 in place of 300, and is credited in full. Entering it properly gets 409 `reference_taken`, so it needs a made-up reference. But `I-1` is accepted on another contract, and is billed there too.
16. **Should an older release refuse to start on a newer database?** README.md says to stop such copies, but nothing enforces it, as after a rollback. One from before corrections showed a closed month under the corrected customer, with no warning. One from before returns gave 500 for a contract that had a return, and for the close.
17. **Should a close that fails name the contract?** The database accepts a shipment of 8 units on a line of 7 if it's inserted by hand, as an import might do. The whole month's close then gets 500 until that record is voided, and neither the reply nor the panic in the log names the contract. The API can't make such a record.
18. **Should a lookup by an empty reference find nothing?** `GET /contracts?reference=` lists every contract, and so does a misspelled `?referenc=x`. A script that takes the first item would bill the wrong contract.
19. **Should a line be cancelable if the first release let it drop closed days?** There, support for 2026 was moved to 2025 after January's close. After an upgrade, canceling it gets 409 `closed_work`. It works once the period has been revised back.

### What I tried
All of it was on the built server and Postgres 15. I didn't try a close across midnight, a pooler, or a crash of Postgres itself.
- **Upgrades:** 75 random histories, of about 68,000 writes in all, each run through some of five earlier releases (2714608, e214c98, b9c0c17, 6b0de53 and af969e1) and then this one. None got a 500, and no old report changed. Each close's totals and counted work agreed with a separate calculation, and each line's months added up. In 25 more upgrades, I killed a copy as it started, and then started three at once.
- **A failing database:** 231 connections were cut, during statements and commits, while four callers retried 876 writes under their keys. Each write was saved exactly once. During an outage, a read got 503 at once, and `/healthz` still said `ok`. A dump that was restored gave the same contracts and reports, and still refused to delete invoices.
- **Interrupted closes:** a caller who hung up got 201 on retrying with the same key, and a close that was running at SIGTERM finished.
- **Reads during writes:** about 11,700 reads of two contracts, during 1,200 amendments and nine closes. The shares always added up.
- **Size:** five years of 500 new contracts a month, whose last close took 7 seconds. Closing 40,000 new contracts took 5 to 7, after an `analyze` and with few or no earlier closes. A total above 2^53 cents was exact.
- **Odd input:** NUL, half a surrogate pair, names like `NULL` or `{"a",b}`, amounts like `3e2`, dates with a time, page limits, and keys that were sent eight times at once, on another line, or after a new token.

## 2027-01-07, the owner's answers
The first review's bug is fixed. Questions 3, 4 and 18 now get refusals, though a misspelled parameter is still ignored. So does the period that ends before the signing, in 2 and 11. The rest are settled as the service behaves, and README.md warns of 1, 2, 10 and 14.
