#!/usr/bin/env python3
"""Enters the largest allowed report in the built server, and reads it back after a restart."""
import contextlib, datetime, json, os, subprocess, time, urllib.request, uuid
from decimal import Decimal

URL = os.environ["URL"]
ADMIN = {"ADMIN_EMAIL": "admin@example.com", "ADMIN_PASSWORD": "a long test password"}
DAYS, LINES = 92, 500
browser = urllib.request.build_opener(
    urllib.request.ProxyHandler({}), urllib.request.HTTPCookieProcessor()
)


def call(name, **arguments):
    headers = {"content-type": "application/json", "origin": URL, "idempotency-key": uuid.uuid4().hex}
    request = urllib.request.Request(f"{URL}/_calls/{name}", json.dumps(arguments).encode(), headers)
    return json.loads(browser.open(request, timeout=30).read() or "null")


@contextlib.contextmanager
def running_server():
    server = subprocess.Popen([os.environ["PROGRAM"]], env=os.environ | ADMIN)
    try:
        for _ in range(300):
            with contextlib.suppress(OSError):
                browser.open(f"{URL}/healthz", timeout=5)
                break
            time.sleep(0.1)
        yield
    finally:
        server.kill()
        server.wait()


def date(day):
    return str(datetime.date(2020, 1, 1) + datetime.timedelta(day))


with running_server():
    call("account/sign_in", email=ADMIN["ADMIN_EMAIL"], password=ADMIN["ADMIN_PASSWORD"])
    rates = {"daily": 200, "breakfast": 15, "lunch": 20, "dinner": 40}
    call("rates/add", period={"starts": date(0), "rates": rates})
    trip = {"purpose": "Tour", "destination": "Asia", "first_day": date(0), "last_day": date(DAYS - 1)}
    report_id = call("reports/start", trip=trip)
    expense = {"category": "other", "description": "旅" * 120, "amount": 999_999.99}
    for line in range(LINES):
        call("expenses/add", id=report_id, entry={"date": date(line % DAYS), "expense": expense})
    call("submitting/submit", seen=call("reports/one", id=report_id)["summary"])

with running_server():
    totals = call("reports/one", id=report_id)["summary"]["totals"]
    assert Decimal(str(totals["pending"])) == LINES * Decimal("999999.99"), totals
