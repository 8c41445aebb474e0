# Earned and Billed Revenue

An HTTP service on Postgres that spreads a contract's price over its promises, and tracks what has been earned separately from what has been invoiced. Finance enters contracts, invoices and amendments, delivery staff record shipments, returns, progress and sign-offs, and each monthly close reports money billed ahead of work, work done ahead of billing and the value still to be delivered.

## Running it
`stet release` builds the program into out/. It needs Postgres 14 or later, and makes its own tables.

    export ADMIN_TOKEN=$(openssl rand -hex 16)
    DATABASE_URL=postgres://… out/main

It listens on 127.0.0.1:8080, unless `HOST` or `PORT` says otherwise. `HOSTS` lists any other names that it answers to. Several copies can share one database. A release from before returns can't read a contract that has one, or whose closed work was voided, and one from before corrections shows a corrected customer or reference in months that were closed without it. So stop those copies when you upgrade. To try it on a development database, start it with `kit/bin/with-database out/main`.

## An example
This sells $12,000 of equipment, installation and support for $9,000. It needs curl, the same `ADMIN_TOKEN`, and an empty database.

```sh
URL=${URL:-http://127.0.0.1:8080}
post() { curl -sS --fail-with-body -w '\n' "$URL$2" -H "Authorization: Bearer $1" --json "$3"; }

post $ADMIN_TOKEN /accounts '{"name": "Fay", "role": "finance"}'
post $ADMIN_TOKEN /accounts '{"name": "Dan", "role": "delivery"}'
FAY=$(post $ADMIN_TOKEN /accounts/2/token '' | cut -d'"' -f4)
DAN=$(post $ADMIN_TOKEN /accounts/3/token '' | cut -d'"' -f4)

# The shares are $6,000, $1,500 and $1,500.
post $FAY /contracts '{
  "reference": "C-1", "customer": "Acme", "signed_on": "2026-01-01", "price_cents": 900000,
  "lines": [
    {"name": "Equipment", "list_price_cents": 800000, "needs_sign_off": false,
     "earns": {"by": "delivery", "units": 4}},
    {"name": "Installation", "list_price_cents": 200000, "needs_sign_off": true,
     "earns": {"by": "progress"}},
    {"name": "Support", "list_price_cents": 200000, "needs_sign_off": false,
     "earns": {"by": "day", "first_day": "2026-01-01", "last_day": "2026-12-31"}}]}'

# January earns two units and 31 days, or $3,127.39. The installation isn't signed off yet.
post $FAY /contracts/1/invoices '{"reference": "I-1", "dated": "2026-01-02", "amount_cents": 450000}'
post $DAN /contracts/1/lines/1/shipments '{"dated": "2026-01-12", "units": 2}'
post $DAN /contracts/1/lines/2/progress '{"dated": "2026-01-30", "percent": 100}'
post $FAY /closes '{"month": "2026-01"}'

# A discount comes out of what January didn't earn.
post $FAY /contracts/1/amendments '{"version": 1, "reason": "Late delivery", "price_cents": 850000}'
post $DAN /contracts/1/lines/2/sign-off '{"dated": "2026-02-03", "signed_by": "Ann at Acme"}'
post $FAY /closes '{"month": "2026-02"}'
curl -sS "$URL/closes/2026-02/contracts" -H "Authorization: Bearer $FAY"
```

January's close has these figures:

```json
"earned_in_month_cents":312739,"taken_back_in_month_cents":0,"billed_in_month_cents":450000
"earned_cents":312739,"billed_cents":450000,"billed_ahead_cents":137261,"earned_ahead_cents":0,"remaining_cents":587261
```

### A refund
Going on from there, the customer returns one of the two machines, for $1,500. Record the return and the credit note at once, then close their month, and only then amend the contract. An amendment goes by the last close, so a price that's cut any sooner comes out of the other work.

```sh
post $DAN /contracts/1/lines/1/returns '{"dated": "2026-03-10", "units": 1}'
post $FAY /contracts/1/invoices '{"reference": "CN-1", "dated": "2026-03-10", "amount_cents": -150000}'
post $FAY /closes '{"month": "2026-03"}'
post $FAY /contracts/1/amendments '{
  "version": 2, "reason": "One machine returned", "price_cents": 700000,
  "revise": [{"line": 1, "list_price_cents": 600000, "earns": {"by": "delivery", "units": 3}}]}'
```

March's close takes back what that machine had earned:

```json
"taken_back_in_month_cents":150000,"billed_in_month_cents":-150000
```

## The API
Every route but `GET /healthz` needs a bearer token. Amounts are whole cents, and a field with `?` may be left out.

| Route | Who | Body, or what it shows |
|-|-|-|
| `POST /accounts` | admin | `name`, and `role`: `finance`, `delivery` or `admin` |
| `POST /accounts/:id/token` | admin | Returns a new token, and ends the account's last one. Account 1's only token is `ADMIN_TOKEN` |
| `POST /contracts` | finance | As above |
| `PATCH /contracts/:id` | finance | `customer?`, `reference?`, and at least one of them. Corrects any contract, and isn't an amendment. Months that are already closed keep the old details |
| `DELETE /contracts/:id` | finance | Only if it has no record, invoice, amendment or close |
| `POST /contracts/:id/invoices` | finance | `reference`, `dated`, `amount_cents` (negative for a credit note), `note?` |
| `POST /contracts/:id/amendments` | finance | `version` (the contract's current one), `reason`, `price_cents` (the new total), `revise?` (a list of `line`, `list_price_cents` and `earns`), `cancel?` (line numbers), `add?` (new lines) |
| `POST /closes` | finance | `month`, `opening?` (if true, the first close may skip earlier months, and takes in all that they earned and billed) |
| `POST /contracts/:id/lines/:number/shipments` | delivery | `dated`, `units`, `note?` |
| `POST /contracts/:id/lines/:number/returns` | delivery | `dated`, `units`, `note?`. Returned units may ship again |
| `POST /contracts/:id/lines/:number/progress` | delivery | `dated`, `percent` (a whole number, complete so far), `note?` |
| `POST /contracts/:id/lines/:number/sign-off` | delivery | `dated`, `signed_by`, `note?` |
| `POST /contracts/:id/records/:record_id/void` | delivery | Takes back a shipment, a return or a progress report, even from a closed month, or a sign-off that no close has counted work by |
| `GET /contracts` | any role | A list. With `?reference=C-1`, only a contract that has exactly that reference. An empty one gets 400 |
| `GET /contracts/:id` | any role | Its lines, shares and balance, as of the end of today |
| `GET /contracts/:id/records`, `/invoices`, `/amendments` | any role | Its history |
| `GET /closes`, `GET /closes/:month` | any role | The totals for all contracts |
| `GET /closes/:month/contracts` | any role | The figures for each contract and line, under the customer and reference that it had at that close |

A close's `earned_in_month_cents` may be negative. `taken_back_in_month_cents` is the sum of the lines' negative amounts, as a positive number, and has already come off it.

A list has `items`, and a `next` to pass as `?after=` if there are more. Unknown query parameters are ignored, so a misspelled `?referenc=C-1` lists every contract. A refusal has an `error`, and one for a business rule has a `code` too. Send an `Idempotency-Key` header to retry a write safely.

## What to be careful of
- **Check a period before its first close.** One that ends before the contract was signed gets 409 `before_signing`, but other mistyped periods can't be caught. Closed days are final: no amendment or void takes back what they earned.
- **References that only look alike are still different.** `I-1` and `l-1` are two invoices, and both are billed. So are two that differ in how an accent is encoded, or by a zero-width space in the middle.
- **A canceled line takes no returns,** so what it earned stays earned even if its goods come back. To drop just the units that haven't shipped, revise the line's units instead.
- **A rebate can't lower closed revenue.** The price can't be cut below what closed months earned, so a credit note for finished work that the customer keeps goes on showing as work done ahead of billing.
- **After a return, an amendment that changes nothing can move more than odd cents.** Once the return is closed, any amendment divides what was taken back among all the work that's left, by its list prices.

## What's proved, and what isn't
### Proved
These are proved of the functions that hold the rules, one contract at a time, for every input on which they don't panic. Reading the request, loading the contract and its signing date, leaving out its voided records, finding the first day that isn't closed, and saving or showing the answer are only tested.

**Shares and earning**
- A contract's shares add up to its price, when it's entered and after every change. At entry, each is within a cent of its exact proportion by list price.
- A new contract's lines are refused exactly when one has a period whose last day is before the signing date. So none that's entered was finished before then.
- The work that *counts* on a day is the units shipped less those returned, the highest progress reported, or the days of the period so far, including its first and last. If the line needs a sign-off, none counts before the sign-off's date. This is proved of lines that aren't canceled.
- A later day counts less work only if there's a return in between.
- A line earns its share in step with the work that counts, to within a cent. It never earns more than its share, and earns all of it once all of its work counts.
- After an amendment, a line earns the rest of its share over the rest of its work. If its work falls below what had been closed by then, the cents that it kept fall in proportion, rounded down.
- A line with no work that counts has earned nothing. Whatever is recorded, voided or closed between amendments, the same work earns the same cents, and less work never earns more.
- Quota and limits on dates aside, a line takes a record exactly when it isn't canceled and the record fits. A shipment or a return fits if it takes the units held neither above the line's nor below zero, on its date or later. Progress fits if it doesn't fall, and a sign-off if the line needs one and has none.
- Unless its line is canceled, a shipment can be voided exactly when a return of it on its date would fit, a return when such a shipment would, and a progress report always.
- Recording or voiding work adds or removes just that record, and changes no share, invoice or other line. Recording an invoice changes no line.

**Sign-offs**
- A line that needs a sign-off has earned nothing on any day before the date of a recorded one, and a close before that date shows nothing earned on it.
- If closed months have earned on such a line, it has a sign-off that's dated by the last close. No record, void, amendment or close can make that false.
- A sign-off can be voided exactly when its line isn't canceled and no close was found to have counted work on it. Finding those closes is only tested, and the database checks it too.
- A line awaits a sign-off exactly when it would take one, quota aside, so a canceled line doesn't.

**Invoices**
- No invoice or credit note takes any day's total billed below zero or above the price, or further above a price that was cut. Within the quota, its amount is refused only if the total on its date or a later one would be below zero, or, for an invoice, above the price.

**Closes**
- A close's figures for a contract show what each line had earned, and what had been billed, by the month's end. The month's amounts are exactly the difference from the last close.
- The contract's price and earnings are the sums of its lines', and what it took back is the sum of their negative amounts. Its billed ahead, earned ahead and remaining value follow from its price and what's earned and billed. Adding contracts up into the month's totals isn't proved, but the database checks it.
- A contract that a close takes in is left off its list only if it's fully earned and billed, and was last listed with that same price, work and balance. One that has never been listed is left off only while those are all zero. That a close takes in every contract that was signed by the month's end is only tested.

**Amendments**
- One that's accepted leaves each line what it earned in closed months. Each line's part of the rest of the price is less than a cent from its exact proportion, by its list price times the fraction of its work that closed months haven't counted.
- It revises, cancels and adds just the lines that it says, in just the way that it says. Every line keeps its name, its records, how it's earned and its need for a sign-off. One that isn't named, or was canceled before, keeps all of its terms, and only has its share worked out again.
- A revised line still has the units that the last close counted, those held on any open day, and the days that closes are on record as having counted. Keeping that record is only tested.
- It cancels a delivery or progress line only if the work that counts on every open day is just what the last close counted. Nor does it cancel units that are still held, or progress, beyond what that close counted, even if they await a sign-off.
- If a line has a sign-off, it never raises the line's number of units or days, makes its period begin earlier, or leaves it with more work done by any day.
- It leaves a line with a period that ends before the signing date only if that line already had that very period.
- One that revises and cancels nothing is refused only for the quota, for adding a period that ends before the signing date, for a price below what closed months earned, or for leaving money with no work. That the other valid ones are accepted is only tested.

**Corrections**
- A correction sets the customer or reference that it names, and leaves the contract's price, signing date and version as they were. Its route never asks to write a line, a record, an invoice or an amendment. That closed months keep their details is only tested.

**Who may write**

These are proved of every route.
- Before it writes a contract, amendment, invoice or close, it has checked that the caller's role is finance. Before it writes a work record, it has checked that the role is delivery.
- Before any of those writes, or one to an account, it has run the check that the caller's token hasn't been replaced. Both checks are in the write's own transaction.

It's only tested that sign-in finds the right role, that only an admin writes accounts, and that the token's check spots a replaced one. The lock that makes writers take turns is only tested too, so nothing is proved about requests that race.

### Checked as it runs
The server checks that a loaded contract's shares, closed amounts and sign-offs are consistent, and that a month being closed is later than its last. It checks that a line's counted work is from zero to what was promised, and no less than the last close's if the line is canceled or earned by the day.

The database refuses these, whichever program sends them:
- Shares that don't add up to the price.
- Two contracts with the same reference.
- Any update or deletion of a close or an invoice, and adding a contract or a line to a closed month's report.
- Any update or deletion of the details that closed months keep for a corrected contract. It saves those itself, whenever a customer or a reference changes. It doesn't refuse details that are inserted by hand, which would change the names in a report.
- A close that doesn't follow the last one, or whose totals, contracts and lines don't agree with each other. Its totals and each contract's figures have to start from where their last ones ended. Closes that were saved before these checks came in weren't checked again.
- A close that leaves a line with less than nothing earned, or whose amounts taken back aren't what its lines lost.
- A close that counts work with no standing sign-off, and voiding a sign-off that a close counted work by.
- Deleting a work record, or changing its line, kind, date or amount. Changing how a line is earned or whether it needs a sign-off, or undoing its cancellation.
- A stored token for account 1.

### Only tested
The rest is only tested too: that each route asks the rules before it saves, which month may be closed, with or without `opening`, the order of odd cents, the other limits on dates, which texts are refused, searches, that what earlier releases saved still works, the replies and their error codes, and accounts.

The tests compare the server with a plain model of several contracts over generated histories. The model says which requests have to be accepted, and why the others are refused, and gives the figures of each contract and each month's report. Amendments of up to 200 lines are compared with its exact weights, down to the odd cents. Every Unicode character is tried in a reference, a name and a note. Other tests race closes and corrections against other writes, retry under simulated faults, and send the database the statements that it has to refuse.

Writes wait while a month is being closed, and get 503 after 30 seconds. Each holds one of a server's 16 connections to the database (`SQL_POOL`), so reads wait too once those are taken. On a four-core machine, closing 50,000 contracts took 8 to 15 seconds, and 250,000 took about 40.
