# Earned and Billed Revenue

This service is for a business that sells several things for one price, such as equipment, its installation and a year of support, and bills for them in stages. It works out how much of that price has been earned so far, and keeps that apart from how much has been invoiced. It's an HTTP API that keeps its data in Postgres.

## How it works
Finance enters each contract. A contract has one price, and a **line** for each thing that it promises. Each line has a list price, which is what the whole line would cost by itself. The service divides the contract's price among the lines in proportion to their list prices, and a line's part is its **share**.

A line earns its share in one of three ways:
- **On delivery.** The line has a number of units, and earns an equal part for each one that ships. A unit that's returned takes its part back.
- **By progress.** The line earns the percentage that's been reported as complete.
- **By the day.** The line has a period, and earns an equal part for each day of it, including the first and the last.

Any line can also need a **sign-off**, which is the customer's acceptance. Its work doesn't count, and so earns nothing, until then. Delivery staff enter shipments, returns, progress and sign-offs, which are a contract's **records**, and can **void** one that was a mistake. Finance enters invoices and credit notes, which never earn anything.

Once a month has ended, finance **closes** it. A close saves a report that never changes. It says what was earned and billed in the month, and where each contract stands:
- **Billed ahead** is money that has been billed and not yet earned.
- **Earned ahead** is work that has been done and not yet billed.
- **Remaining** is the part of the price that's still to be earned.

If the deal changes, finance enters an **amendment**, which can set a new price and revise, cancel or add lines. Each line keeps what it earned in closed months, and the rest of the price is divided among the work that's left. NOTES.md has the finer rules.

## An example, from starting the server to reading a close
You need Stet, Postgres 14 or later, curl and openssl. From the project's folder, these commands build the server and start it on a development database, which is empty the first time. The server makes its own tables.

    stet build
    export ADMIN_TOKEN=$(openssl rand -hex 16)
    kit/bin/with-database tmp/main &

Run the rest in the same shell. It adds Fay in finance and Dan in delivery, sells $12,000 of equipment, installation and support for $9,000, and closes two months.

```sh
URL=${URL:-http://127.0.0.1:8080}
post() { curl -sS --fail-with-body -w '\n' "$URL$2" -H "Authorization: Bearer $1" --json "$3"; }

# Wait for the server to start.
curl -s --retry 60 --retry-delay 1 --retry-all-errors -w '\n' "$URL/healthz"

post $ADMIN_TOKEN /accounts '{"name": "Fay", "role": "finance"}'
post $ADMIN_TOKEN /accounts '{"name": "Dan", "role": "delivery"}'
FAY=$(post $ADMIN_TOKEN /accounts/2/token '' | cut -d'"' -f4)
DAN=$(post $ADMIN_TOKEN /accounts/3/token '' | cut -d'"' -f4)

# The shares are $6,000, $1,500 and $1,500.
post $FAY /contracts '{
  "reference": "C-1", "customer": "Acme", "signed_on": "2026-01-01", "price_cents": 900000,
  "lines": [
    {"name": "Equipment", "list_price_cents": 800000, "needs_sign_off": false,
     "earns": {"by": "delivery", "units": 4}},
    {"name": "Installation", "list_price_cents": 200000, "needs_sign_off": true,
     "earns": {"by": "progress"}},
    {"name": "Support", "list_price_cents": 200000, "needs_sign_off": false,
     "earns": {"by": "day", "first_day": "2026-01-01", "last_day": "2026-12-31"}}]}'

# January earns two units and 31 days, or $3,127.39. The installation isn't signed off yet.
post $FAY /contracts/1/invoices '{"reference": "I-1", "dated": "2026-01-02", "amount_cents": 450000}'
post $DAN /contracts/1/lines/1/shipments '{"dated": "2026-01-12", "units": 2}'
post $DAN /contracts/1/lines/2/progress '{"dated": "2026-01-30", "percent": 100}'
post $FAY /closes '{"month": "2026-01"}'

# A discount comes out of what January didn't earn.
post $FAY /contracts/1/amendments '{"version": 1, "reason": "Late delivery", "price_cents": 850000}'
post $DAN /contracts/1/lines/2/sign-off '{"dated": "2026-02-03", "signed_by": "Ann at Acme"}'
post $FAY /closes '{"month": "2026-02"}'
curl -sS "$URL/closes/2026-02/contracts" -H "Authorization: Bearer $FAY"
```

The last command reads February's report, contract by contract. The reply to January's close has the figures below. January earned $3,127.39 and billed $4,500, so $1,372.61 is billed ahead, and $5,872.61 of the price remains.

```json
"earned_in_month_cents":312739,"taken_back_in_month_cents":0,"billed_in_month_cents":450000
"earned_cents":312739,"billed_cents":450000,"billed_ahead_cents":137261,"earned_ahead_cents":0,"remaining_cents":587261
```

### A refund
Going on from there, the customer returns one of the two machines, for $1,500. Record the return and the credit note at once, then close their month, and only then amend the contract. An amendment goes by the last close, so a price that's cut any sooner comes out of the other work.

```sh
post $DAN /contracts/1/lines/1/returns '{"dated": "2026-03-10", "units": 1}'
post $FAY /contracts/1/invoices '{"reference": "CN-1", "dated": "2026-03-10", "amount_cents": -150000}'
post $FAY /closes '{"month": "2026-03"}'
post $FAY /contracts/1/amendments '{
  "version": 2, "reason": "One machine returned", "price_cents": 700000,
  "revise": [{"line": 1, "list_price_cents": 600000, "earns": {"by": "delivery", "units": 3}}]}'
```

March's close takes back what that machine had earned:

```json
"taken_back_in_month_cents":150000,"billed_in_month_cents":-150000
```

When you've finished, `kill $!` stops the server and its database.

## Running it in production
`stet release` proves and tests the program, and builds it into out/. Give it a database, and a secret of at least 16 bytes for the admin's token:

    ADMIN_TOKEN=… DATABASE_URL=postgres://… out/main

It listens on 127.0.0.1:8080, unless `HOST` or `PORT` says otherwise. `HOSTS` lists any other names that it answers to. Several copies can share one database.

**Stop the old copies when you upgrade,** since they may misread what a newer release saves. One that has no route for returns can't read a contract that has a return, or whose closed work was voided. One that can't correct a contract shows a corrected customer or reference in months that were closed without it.

**Writes wait while a month is being closed,** and get 503 after 30 seconds. Each holds one of a server's 16 connections to the database (`SQL_POOL`), so reads wait too once those are taken. On a four-core machine, closing 50,000 contracts took 8 to 15 seconds, and 250,000 took about 40.

## The API
Every route but `GET /healthz` needs a bearer token. Only writing goes by role, so anyone who's signed in can read everything, including money. Amounts are whole cents, and a field with `?` may be left out.

| Route | Who | Body, or what it shows |
|-|-|-|
| `POST /accounts` | admin | `name`, and `role`: `finance`, `delivery` or `admin` |
| `POST /accounts/:id/token` | admin | Returns a new token, and ends the account's last one. Account 1's only token is `ADMIN_TOKEN` |
| `POST /contracts` | finance | `reference`, `customer`, `signed_on`, `price_cents` and `lines`, as in the example |
| `PATCH /contracts/:id` | finance | `customer?`, `reference?`, and at least one of them. Corrects any contract, and isn't an amendment. Months that are already closed keep the old details |
| `DELETE /contracts/:id` | finance | Only if it has no record, invoice, amendment or close |
| `POST /contracts/:id/invoices` | finance | `reference`, `dated`, `amount_cents` (negative for a credit note), `note?` |
| `POST /contracts/:id/amendments` | finance | `version` (the contract's current one), `reason`, `price_cents` (the new total), `revise?` (a list of `line`, `list_price_cents` and `earns`), `cancel?` (line numbers), `add?` (new lines) |
| `POST /closes` | finance | `month`, `opening?` (if true, the first close may skip earlier months, and takes in all that they earned and billed) |
| `POST /contracts/:id/lines/:number/shipments` | delivery | `dated`, `units`, `note?` |
| `POST /contracts/:id/lines/:number/returns` | delivery | `dated`, `units`, `note?`. Returned units may ship again |
| `POST /contracts/:id/lines/:number/progress` | delivery | `dated`, `percent` (a whole number, complete so far), `note?` |
| `POST /contracts/:id/lines/:number/sign-off` | delivery | `dated`, `signed_by`, `note?` |
| `POST /contracts/:id/records/:record_id/void` | delivery | Takes back a shipment, a return or a progress report, even from a closed month, or a sign-off that no close has counted work by |
| `GET /contracts` | any role | A list. With `?reference=C-1`, only a contract that has exactly that reference. An empty one gets 400 |
| `GET /contracts/:id` | any role | Its lines, shares and balance, as of the end of today |
| `GET /contracts/:id/records`, `/invoices`, `/amendments` | any role | Its history |
| `GET /closes`, `GET /closes/:month` | any role | The totals for all contracts |
| `GET /closes/:month/contracts` | any role | The figures for each contract and line, under the customer and reference that it had at that close |

A close's `earned_in_month_cents` may be negative. `taken_back_in_month_cents` is the sum of the lines' negative amounts, as a positive number, and has already come off it.

A list has `items`, and a `next` to pass as `?after=` if there are more. Unknown query parameters are ignored, so a misspelled `?referenc=C-1` lists every contract. A refusal has an `error`, and one for a business rule has a `code` too. Send an `Idempotency-Key` header to retry a write safely.

## What to be careful of
- **Check a period before its first close.** One that ends before the contract was signed gets 409 `before_signing`, but other mistyped periods can't be caught. Closed days are final: no amendment or void takes back what they earned.
- **References that only look alike are still different.** `I-1` and `l-1` are two invoices, and both are billed. So are two that differ in how an accent is encoded, or by a zero-width space in the middle.
- **A canceled line takes no returns,** so what it earned stays earned even if its goods come back. To drop just the units that haven't shipped, revise the line's units instead.
- **A rebate can't lower closed revenue.** The price can't be cut below what closed months earned, so a credit note for finished work that the customer keeps goes on showing as work done ahead of billing.
- **After a return, an amendment that changes nothing can move more than odd cents.** Once the return is closed, any amendment divides what was taken back among all the work that's left, by its list prices.

## What's proved, and what's only tested
### What finance can rely on
Stet proves these of the code that does the arithmetic:
1. **A contract's shares always add up to its price,** in whole cents. When it's entered, each is within a cent of its exact proportion.
2. **No line earns more than its share,** and a line has earned all of it once all of its work counts.
3. **A line that needs a sign-off has earned nothing** on any day before the date of a recorded one.
4. **An amendment leaves each line what it earned in closed months,** and divides only the rest of the price.
5. **No cent of a contract is counted twice or lost between closes.** What it earned and billed in a month is exactly the difference from its last close.
6. **No invoice takes the total billed above the price,** and no credit note takes it below zero, on any day.

The proofs are about one contract at a time, and cover every input on which the code doesn't stop with an internal error (a panic). Reading the request, loading the contract with its dates, standing records and last close, and saving or showing the answer are only tested. That a closed month's report never changes isn't proved either, but the database guards it.

### Also proved
`stet prove --list-claims` prints each claim in full.
- **Earning.** On a line that isn't canceled, the work that counts is the units shipped less those returned, the highest progress reported, or the days so far. A line earns its share in step with that work, to within a cent, and after an amendment it earns the rest of its share over the rest of its work. Between amendments, the same work always earns the same cents, and less work never earns more.
- **Records and invoices.** Apart from the checks on dates and references, each is accepted exactly when it fits the contract, such as a return of no more units than are held, and is within the quota. A shipment, return or progress report can be voided exactly when its line isn't canceled and the units held would stay from zero to the line's units. Recording or voiding work changes no share, invoice or other line, and an invoice changes no line.
- **Sign-offs.** If closed months have earned on a line that needs one, it has one that's dated by the last close. It can't be voided once a close is found to have counted work on its line. Finding those closes is only tested.
- **Closes.** A contract's figures agree with its lines' and with each other. One that a close takes in is left off the list only if it's fully earned and billed, and nothing has moved since it was last listed. Which contracts a close takes in is only tested, and the database checks the month's totals.
- **Amendments.** One makes just the changes that it names, and each line's part of the rest of the price is within a cent of its exact proportion. A revised line keeps its closed units, those held on open days, and the days that are on record as closed. Keeping that record is only tested. No progress or units still held are canceled beyond what the last close counted, and a signed-off line never grows or begins earlier. That every valid amendment is accepted is only tested.
- **Periods.** No line is entered, added or revised to a new period that ends before the contract was signed.
- **Corrections.** One sets just the customer or reference that it names, and its route never asks to write a line, a record, an invoice or an amendment.
- **Who may write.** Every route checks for the finance role before it writes a contract, amendment, invoice or close, and for the delivery role before it writes a record. Before those, or a write to an account, it runs the check that the caller's token hasn't been replaced. Both are in the write's own transaction.

### Checked as it runs
The server checks that a loaded contract's shares, closed amounts, work and sign-offs are consistent. The database refuses these, whichever program sends them:
- Shares that don't add up to the price, or two contracts with the same reference.
- Any update or deletion of a close or an invoice, and adding a contract or a line to a closed month's report.
- Any update or deletion of the customer and reference that closed months keep for a corrected contract. It doesn't refuse ones that are inserted by hand, which would change the names in a report.
- A close that doesn't follow on from the last one, whose totals, contracts and lines don't agree, or that leaves a line with less than nothing earned. Closes that were saved before these checks came in weren't checked again.
- A close that counts work with no standing sign-off, and voiding a sign-off that a close counted work by.
- Deleting a record, or changing its line, kind, date or amount.
- Changing how a line is earned or whether it needs a sign-off, or undoing its cancellation.
- A stored token for account 1.

### Only tested
Everything else is only tested. That includes:
- Requests that race. Writers take turns at a lock, and nothing is proved about it.
- That sign-in finds the right role, that only an admin writes accounts, and that a replaced token is noticed.
- That each route asks the rules before it saves, and its replies and error codes.
- Which month may be closed, the other limits on dates, the order of odd cents, which texts are refused, and searches.
- That closed months keep their customers and references, and that what earlier releases saved still works.

The tests compare the server with a separate, plain model of the rules over generated histories. Others race writes against each other, retry them under simulated faults, and send the database the statements that it has to refuse. `stet test --scripts` runs them all, along with the example's requests.
