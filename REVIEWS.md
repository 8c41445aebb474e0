# Reviews

## 2027-01-07, at bded377
One small bug. I found no wrong share or earning, no lost write and no panic.

### Bug: a reference can end with an invisible control character, so an invoice is billed twice
**Input.** On a contract `C-1` of 1,000 cents, finance sends these to `POST /contracts/1/invoices`:

    {"reference": "I-1", "dated": "2026-01-12", "amount_cents": 300}
    {"reference": "I-1\u001d", "dated": "2026-01-12", "amount_cents": 300}

U+001D is the separator that barcode scanners send.

**Right answer.** The second gets 400, as it does with U+200B, and 300 is billed. NOTES.md says that a reference "can't begin or end with a space or another character that can't be seen", and is used once on a contract.

**What it did.** Both got 201, and both count as billed, in the contract and in the close. U+0001, U+0008, U+001A, U+001F, U+007F, U+0080, U+2800 and U+FFF9 are accepted too. `POST /contracts` takes `"C-1\u001d"` beside `C-1` in the same way, and `PATCH /contracts/:id` takes such a reference too.

### For the owner to decide
These follow from what NOTES.md or README.md says, so they aren't bugs. I tried each, and each could hurt a user. The worst are first.

1. **Should goods on a canceled line be returnable?** Of 7 units for 1,000 cents, 3 ship, January is closed, and the line is canceled. A return or a void then gets 409 `canceled`, and a price under 428 gets 409 `below_earned`. So those 428 cents stay earned even if the goods come back. Revising the line to 3 units avoids that, but nothing tells finance so.
2. **Should days that were closed by mistake be reversible?** Support for 2026 is mistyped as 2025, and January 2026's close earns all of it. Revising the period, cutting the price and deleting the contract all get 409. Nor can a sign-off on the wrong support line be voided once a close has counted it. Shipments and progress can be taken back, but days never can.
3. **Should a signed-off period be free to move into the past?** After January's close, a signed-off line for all of 2026 was moved to 2025-02-01 through 2026-01-31. February earned the other 916 of its 1,000 cents, for days before the contract was signed, with no new sign-off.
4. **Should a line be cancelable while it has shipped units that await sign-off?** All 7 units of one of two equal lines had shipped. Canceling it at the same price got 201, and moved its 500 cents to the other line, which had shipped that month and so earned them at once. The sign-off then gets 409 `canceled`.
5. **Should an amendment warn that there's something to close first?** One that's sent after January has ended, but before its close, changed January's revenue from 1,000 to 600. And if one of two 500-cent lines is returned and the price is cut to 500 before that's closed, the returned line keeps all 500, and the line that's still to be delivered gets 0.
6. **Should a signing date be correctable?** If 2026-01-01 is mistyped as 2026-10-01, February's shipment gets 409 `before_signing`. Once it has an invoice, the contract can't be deleted either.
7. **Should an opening close need confirming?** One for 2026-11, mistyped for 2026-01, means that January to October can never have reports.
8. **Should reads go on during a long close?** Closing 200,000 contracts took 47 seconds. Twenty invoices that were sent meanwhile got 503 after 30, and none was saved. They held up `GET /contracts/1` for 29 seconds.
9. **Should the database guard more against other programs?** A row that's inserted by hand into `former_details` changed the reference and customer in a closed month's report. Amendments can also be updated or deleted by hand, and a sign-off's `signed_by` changed. The API can do none of these.

### What I tried
All of it was on the built server and Postgres 15. I didn't try an upgrade from an older release.
- **Odd input:** control and invisible characters, references that look like SQL or a query string, years 0 to 10000, extreme ids and line numbers, extra and repeated fields, and bad cursors.
- **Strangers and repeats:** no token, a made-up one, the wrong role, and an `Idempotency-Key` that's repeated after a correction or a deletion.
- **Races and restarts:** about 19,600 random writes in six runs of twelve closes each, from four callers on two copies, one of which was killed 18 times. None got a 500. Each accepted work record was saved once, closed reports never changed, months added up to their totals, and no line had earned without its sign-off.
- **Size:** 204 closes in a row, and 120 contracts at every quota, which closed in 3 seconds. Their other requests took under 0.1. Closing 60,000 contracts of 20 lines took 55 seconds.
- **Stale statistics:** when 20,000 contracts were loaded after a year with only five, the next two closes took 11 and 27 seconds, and 5 after an `analyze`. With 200,000, the first took 68 seconds, and 49 after. I didn't count that as a bug.
- **Direct SQL:** changing closes and kept details, deleting or truncating invoices and records, breaking the sum of shares, and voiding a counted sign-off. All were refused.
