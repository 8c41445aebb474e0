#!/usr/bin/env python3
"""Runs the largest contract that the quotas allow through each route of the built server, and then
closes two months of many contracts while another copy of the server records shipments. The first
is an opening close, ten years after they were signed. Then one line gets all of a contract's
records, each on another day. Last, the largest requests are refused for a slip at their very end.

FULL is how many contracts are at every quota, and SMALL how many ordinary ones there are.
"""
import concurrent.futures
import datetime
import json
import os
import subprocess
import time
import urllib.error
import urllib.request
from fractions import Fraction

FULL, SMALL = int(os.environ.get("FULL", 2)), int(os.environ.get("SMALL", 3000))
MAX_CENTS, ADMIN = 10**12, "a-long-token-for-this-test"
PORTS = [int(os.environ["PORT"]), int(os.environ["PORT"]) + 1]

second_month = datetime.datetime.now(datetime.timezone.utc).date().replace(day=1) - datetime.timedelta(1)
first_month = second_month.replace(day=1) - datetime.timedelta(1)
SIGNED = str(first_month.replace(year=first_month.year - 10, day=1))


def call(token, path, body=None, status=None, port=PORTS[0], method=None):
    data = None if body is None else json.dumps(body).encode()
    headers = {"authorization": f"Bearer {token}", "content-type": "application/json"}
    began = time.monotonic()
    try:
        request = urllib.request.Request(f"http://127.0.0.1:{port}{path}", data, headers, method=method)
        reply = urllib.request.urlopen(request)
    except urllib.error.HTTPError as refusal:
        reply = refusal
    text = reply.read()
    if (took := time.monotonic() - began) > 0.2:
        print(f"{took:.1f} s: {path}", flush=True)
    assert reply.status == (status or (200 if body is None else 201)), (path, reply.status, text[:300])
    return json.loads(text)


def sql(statements):
    subprocess.run(["psql", "-q1", "-v", "ON_ERROR_STOP=1", os.environ["DATABASE_URL"], "-c", statements], check=True)


def wait_until_up(port):
    for _ in range(600):
        try:
            return urllib.request.urlopen(f"http://127.0.0.1:{port}/healthz")
        except OSError:
            time.sleep(0.1)
    raise SystemExit("the server didn't start")


def hire(role):
    account = call(ADMIN, "/accounts", {"name": role, "role": role})
    return call(ADMIN, f"/accounts/{account['id']}/token", {})["token"]


def enter_full_contracts(finance):
    """Leaves each of them one record and one invoice short of its quotas."""
    goods = {"by": "delivery", "units": 10**9}
    line = {"name": "\U0001F600" * 200, "list_price_cents": MAX_CENTS, "earns": goods, "needs_sign_off": False}
    for n in range(FULL):
        contract = {"reference": f"full {n}", "customer": "Acme", "signed_on": SIGNED, "price_cents": MAX_CENTS}
        call(finance, "/contracts", {**contract, "lines": [line] * 201}, 400)
        call(finance, "/contracts", {**contract, "lines": [line] * 200})
    sql(f"""
        insert into work_record (contract_id, line, kind, dated, amount, entered_by)
        select id, 1 + n % 200, 'shipment', signed_on, 1000, 1 from contract, generate_series(1, 9999) n;
        insert into invoice (contract_id, reference, dated, amount_cents, entered_by)
        select id, n, signed_on + 1, 1000, 1 from contract, generate_series(1, 1999) n""")


def enter_small_contracts():
    sql(f"""
        insert into contract (reference, customer, signed_on, price_cents, entered_by)
        select n, 'Acme', '{SIGNED}', 3000, 1 from generate_series(1, {SMALL}) n;
        insert into line (contract_id, number, name, list_price_cents, earns_by, units, needs_sign_off, share_cents)
        select id, n, 'Goods', 1, 'delivery', 1000, false, 1000
        from contract, generate_series(1, 3) n where id > {FULL};
        analyze contract, line, work_record, invoice, closed_contract, closed_line""")


def check_proportions(amended, closed):
    pairs = list(zip(amended["lines"], closed["lines"]))
    weights = [line["list_price_cents"] * (1 - Fraction(row["work_counted"], line["work_promised"])) for line, row in pairs]
    rate = (amended["price_cents"] - closed["balance"]["earned_cents"]) / sum(weights)
    for (line, row), weight in zip(pairs, weights):
        assert abs(line["share_cents"] - row["earned_cents"] - rate * weight) < 1, line["number"]


def use_full_contract(finance, delivery):
    shipment = {"dated": SIGNED, "units": 1000, "note": "x" * 1000}
    record = call(delivery, "/contracts/1/lines/1/shipments", shipment)
    assert call(delivery, "/contracts/1/lines/1/shipments", shipment, 409)["code"] == "over_quota"
    call(delivery, f"/contracts/1/records/{record['id']}/void", {}, 200)

    invoice = {"reference": "last", "dated": SIGNED, "amount_cents": 1000}
    call(finance, "/contracts/1/invoices", invoice)
    assert call(finance, "/contracts/1/invoices", {**invoice, "reference": "more"}, 409)["code"] == "over_quota"

    revise = [
        {"line": n, "list_price_cents": MAX_CENTS - n, "earns": {"by": "delivery", "units": 10**9 - n}}
        for n in range(1, 201)
    ]
    for version in range(1, 11):
        amendment = {"version": version, "reason": "More", "price_cents": MAX_CENTS - 1, "revise": revise}
        amended = call(finance, "/contracts/1/amendments", amendment)
    assert sum(line["share_cents"] for line in amended["lines"]) == MAX_CENTS - 1
    check_proportions(amended, call(finance, f"/closes/{first_month:%Y-%m}/contracts?limit=1")["items"][0])
    for path in ["", "/1", "/1/records", "/1/invoices", "/1/amendments"]:
        call(finance, "/contracts" + path)


def correct_contracts(finance):
    """Gives a full contract the longest details, and then renames every customer by hand."""
    report = f"/closes/{first_month:%Y-%m}/contracts"
    contract, closed = call(finance, "/contracts/1"), call(finance, report)
    details = {"reference": "\U0001F600" * 100, "customer": "\U0001F600" * 200}
    assert call(finance, "/contracts/1", details, 200, method="PATCH") == {**contract, **details}
    assert call(finance, "/contracts/2", details, 409, PORTS[1], "PATCH")["code"] == "reference_taken"
    sql("update contract set customer = 'Birch'")
    assert call(finance, report) == closed


def close_while_shipping(finance, delivery, last_day):
    month, shipment = f"{last_day:%Y-%m}", {"dated": SIGNED, "units": 1}
    with concurrent.futures.ThreadPoolExecutor() as pool:
        closing = pool.submit(call, finance, "/closes", {"month": month, "opening": True})
        for _ in range(50):
            call(delivery, f"/contracts/{FULL + 1}/lines/1/shipments", shipment, port=PORTS[1])
    totals = closing.result()

    listed, query = [], ""
    while query is not None:
        page = call(finance, f"/closes/{month}/contracts{query}")
        listed += page["items"]
        query = f"?after={page['next']}" if page.get("next") else None
    assert len(listed) == FULL + SMALL
    for name, total in totals["balance"].items():
        assert total == sum(contract["balance"][name] for contract in listed), name
    assert totals["earned_in_month_cents"] == sum(
        line["earned_in_month_cents"] for contract in listed for line in contract["lines"]
    )
    return totals


def use_busiest_line(finance, delivery):
    signed = str(second_month - datetime.timedelta(10_000))
    goods = {"list_price_cents": MAX_CENTS, "earns": {"by": "delivery", "units": 10**9}}
    contract = {"reference": "busiest", "customer": "Acme", "signed_on": signed, "price_cents": MAX_CENTS}
    entered = call(finance, "/contracts", {**contract, "lines": [{**goods, "name": "Goods", "needs_sign_off": False}]})
    path = f"/contracts/{entered['id']}"
    sql(f"""
        insert into work_record (contract_id, line, kind, dated, amount, entered_by)
        select {entered['id']}, 1, (array['return', 'shipment'])[1 + n % 2], date '{signed}' + n, 999999998, 1
        from generate_series(1, 9998) n order by md5(n::text)""")

    one, two, three = ({"dated": signed, "units": units, "note": "x" * 1000} for units in [1, 2, 3])
    assert call(delivery, f"{path}/lines/1/shipments", three, 409)["code"] == "over_shipped"
    shipped = call(delivery, f"{path}/lines/1/shipments", two)
    assert call(delivery, f"{path}/lines/1/returns", three, 409)["code"] == "over_returned"
    returned = call(delivery, f"{path}/lines/1/returns", two)
    assert call(delivery, f"{path}/lines/1/returns", one, 409)["code"] == "over_quota"
    assert call(delivery, f"{path}/records/{shipped['id']}/void", {}, 409)["code"] == "over_returned"
    call(delivery, f"{path}/records/{returned['id']}/void", {}, 200)
    call(delivery, f"{path}/lines/1/returns", two)

    revise = [{**goods, "line": 1, "earns": {"by": "delivery", "units": 1}}]
    call(finance, f"{path}/amendments", {"version": 1, "reason": "Fewer", "price_cents": 1, "revise": revise})
    call(finance, f"{path}/amendments", {"version": 2, "reason": "None", "price_cents": 0, "cancel": [1]})


def refuse_slips(finance, delivery):
    def days(first, last):
        return {"list_price_cents": MAX_CENTS, "earns": {"by": "day", "first_day": first, "last_day": last}}

    named = {"name": "\u2800" * 199 + "x", "needs_sign_off": True}
    always, over = days("0001-01-02", "9999-12-31"), days("0001-01-02", "0001-01-02")
    lines = [{**named, "list_price_cents": 1, "earns": {"by": "delivery", "units": 10**9}}] + [{**named, **always}] * 198
    contract = {"reference": "slips", "customer": "Acme", "signed_on": SIGNED, "price_cents": MAX_CENTS}
    assert call(finance, "/contracts", {**contract, "lines": lines + [{**named, **over}]}, 409)["code"] == "before_signing"
    for field in ["reference", "customer"]:
        call(finance, "/contracts", {**contract, "lines": lines, field: "\u2800" * 120_000}, 400)
    entered = call(finance, "/contracts", {**contract, "lines": lines + [{**named, **always}]})
    path = f"/contracts/{entered['id']}"
    call(delivery, f"{path}/lines/200/sign-off", {"dated": SIGNED, "signed_by": named["name"]})
    sql(f"""
        insert into work_record (contract_id, line, kind, dated, amount, entered_by)
        select {entered['id']}, 1, 'shipment', date '{SIGNED}' + n % 3000, 1, 1 from generate_series(1, 9999) n""")

    amendment = {"version": 1, "reason": "\u2800" * 999 + "x", "price_cents": MAX_CENTS}
    for last, cancel, code in [
        (over, [], "before_signing"),
        (days("0001-01-01", "9999-12-30"), [], "signed_off"),
        (always, [1], "open_work"),
    ]:
        revise = [{**always, "line": n} for n in range(2, 200)] + [{**last, "line": 200}]
        assert call(finance, f"{path}/amendments", {**amendment, "revise": revise, "cancel": cancel}, 409)["code"] == code
    assert call(finance, path)["version"] == 1
    assert call(finance, "/contracts?reference=" + "x" * 30_000)["items"] == []


def main():
    for port in PORTS:
        wait_until_up(port)
    finance, delivery = hire("finance"), hire("delivery")
    enter_full_contracts(finance)
    enter_small_contracts()
    first = close_while_shipping(finance, delivery, first_month)
    use_full_contract(finance, delivery)
    correct_contracts(finance)
    second = close_while_shipping(finance, delivery, second_month)
    assert first["earned_in_month_cents"] + second["earned_in_month_cents"] == second["balance"]["earned_cents"]
    assert call(finance, f"/contracts/{FULL + 1}")["balance"]["earned_cents"] == 100
    use_busiest_line(finance, delivery)
    refuse_slips(finance, delivery)


with open("server.log", "w") as log:
    servers = [
        subprocess.Popen([os.environ["PROGRAM"]], env={**os.environ, "PORT": str(port), "ADMIN_TOKEN": ADMIN}, stderr=log)
        for port in PORTS
    ]
try:
    main()
except BaseException:
    print(open("server.log").read()[-3000:])
    raise
finally:
    for server in servers:
        server.terminate()
        server.wait()
