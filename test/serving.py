"""Starts the built server for the scripts in this folder, and calls it as the page would."""
import contextlib, datetime, json, os, re, subprocess, time, urllib.request, uuid
from pathlib import Path
from zipfile import ZipFile

URL = os.environ["URL"]
PASSWORD = "a long test password"
SETTINGS = {"ADMIN_EMAIL": "admin@example.com", "ADMIN_PASSWORD": PASSWORD, "SMTP": "log"}
LOG = "server.log"
RATES = {"daily": 200, "breakfast": 15, "lunch": 20, "dinner": 40, "nightly_cap": 150, "fare_cap": 500}


class Browser:
    def __init__(self):
        self.opener = urllib.request.build_opener(
            urllib.request.ProxyHandler({}), urllib.request.HTTPCookieProcessor()
        )

    def call(self, export, **arguments):
        return self.post(export, "application/json", json.dumps(arguments))

    def start_report(self, first_day, last_day=None):
        trip = {"purpose": "Tour", "destination": "Asia", "first_day": first_day, "last_day": last_day or first_day}
        return self.call("reports/start", trip=trip)

    def add_line(self, report_id, line):
        return self.call("expenses/add", id=report_id, entry=line)

    def summary(self, report_id):
        return self.call("reports/one", id=report_id)["summary"]

    def submit(self, report_id):
        self.call("submitting/submit", seen=self.summary(report_id))

    def claim(self, lines, last_day=None):
        """Submits a report that begins on its first line's day, and returns its id. A stay or a fare gets a receipt."""
        report_id = self.start_report(lines[0]["date"], last_day)
        for line in lines:
            line_id = self.add_line(report_id, line)
            if line["expense"]["category"] in ("lodging", "fare"):
                self.attach_receipt(report_id, line_id)
        self.submit(report_id)
        return report_id

    def inbox_amounts(self):
        """Returns what's pending on each day that waits for this person."""
        return [it["day"]["totals"]["pending"] for it in self.call("approvals/waiting")]

    def attach_receipt(self, report_id, line_id):
        arguments = json.dumps({"id": report_id, "line_id": line_id, "file": 1})
        parts = [('name="arguments"', arguments), ('name="file"; filename="bill.pdf"', "%PDF-1.4")]
        form = "".join(f"--edge\r\ncontent-disposition: form-data; {name}\r\n\r\n{body}\r\n" for name, body in parts)
        self.post("receipts/attach", "multipart/form-data; boundary=edge", form + "--edge--\r\n")

    def post(self, export, content_type, body):
        headers = {"content-type": content_type, "origin": URL, "idempotency-key": uuid.uuid4().hex}
        request = urllib.request.Request(f"{URL}/_calls/{export}", body.encode(), headers)
        return json.loads(self.opener.open(request, timeout=30).read() or "null")


def signed_in(name):
    browser = Browser()
    browser.call("account/sign_in", email=f"{name}@example.com", password=PASSWORD)
    return browser


def hire(admin, name, boss_id=None, limit=None, role="employee"):
    earlier = len(Path(LOG).read_text())
    admin.call("people/invite", name=name, email=f"{name}@example.com", role=role)
    for _ in range(300):
        if link := re.search(r"/reset#([\w.~-]+)\W", Path(LOG).read_text()[earlier:]):
            break
        time.sleep(0.1)
    Browser().call("reset/set_password", code=link[1], password=PASSWORD)
    [their_id] = [person["id"] for person in admin.call("people/list") if person["name"] == name]
    change = {"was": {"boss_id": None, "limit": None}, "now": {"boss_id": boss_id, "limit": limit}}
    admin.call("chain/set_authority", id=their_id, change=change)
    return signed_in(name), their_id


def name_stand_in(officer, manager_id, stand_in_id):
    change = {"was": {"stand_in_id": None}, "now": {"stand_in_id": stand_in_id}}
    officer.call("chain/set_stand_in", id=manager_id, change=change)


def entry(day, category, amount, description="Expense", **more):
    return {"date": day, "expense": {"category": category, "description": description, "amount": amount, **more}}


def outcome(summary):
    return summary["status"], summary["totals"]["approved"], summary["totals"]["pending"]


def unpack_data(zip_name):
    """Makes the data that an earlier release saved, which is in this folder, the server's."""
    Path("data").mkdir(mode=0o700)
    ZipFile(Path(__file__).with_name(zip_name)).extractall("data")


@contextlib.contextmanager
def running_server():
    with open(LOG, "a") as log:
        server = subprocess.Popen([os.environ["PROGRAM"]], env=os.environ | SETTINGS, stdout=log, stderr=log)
    try:
        for _ in range(300):
            with contextlib.suppress(OSError):
                Browser().opener.open(f"{URL}/healthz", timeout=5)
                break
            time.sleep(0.1)
        yield
    finally:
        server.kill()
        server.wait()


def date(day):
    return str(datetime.date(2020, 1, 1) + datetime.timedelta(day))
