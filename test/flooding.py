#!/usr/bin/env python3
"""Has one employee save all that they can, and checks that their colleagues can still work."""
from urllib.error import HTTPError
from serving import RATES, date, entry, hire, name_stand_in, running_server, signed_in

COLLEAGUES = 1_000


def count_until_refused(tries, attempt):
    for count in range(tries):
        try:
            attempt(count)
        except HTTPError as refusal:
            if refusal.code != 400:
                raise
            return count
    return tries


def dinner(day, guests, amount=250):
    return entry(date(day), "dinner", amount, shared_with=guests)


def add_guests_later(employee, day, dinners, guests):
    """Returns how many of a draft's dinners could be edited to list these guests."""
    report_id = employee.start_report(date(day))
    change = {"was": dinner(day, []), "now": dinner(day, guests)}
    lines = [employee.add_line(report_id, change["was"]) for _ in range(dinners)]
    return count_until_refused(
        dinners, lambda at: employee.call("expenses/update", id=report_id, line_id=lines[at], change=change)
    )


def claim_what_fits(employee, day, dinners, guests):
    """Submits a report with as many of these dinners as fit, and returns how many did."""
    report_id = employee.start_report(date(day))
    added = count_until_refused(dinners, lambda _: employee.add_line(report_id, dinner(day, guests)))
    employee.submit(report_id)
    return added


with running_server():
    admin = signed_in("admin")
    admin.call("rates/add", period={"starts": date(0), "rates": RATES})
    bo, bo_id = hire(admin, "bo", limit=1_000_000)
    (ann, _), (cy, _) = hire(admin, "ann", bo_id), hire(admin, "cy", bo_id)
    for number in range(COLLEAGUES):
        admin.call("people/invite", name=f"Colleague {number}", email=f"{number}@example.com", role="employee")
    guests = [it["id"] for it in ann.call("expenses/colleagues") if it["name"].startswith("Colleague")]

    # Every list that an employee can add to has an end.
    limits = {
        "guests": claim_what_fits(ann, 0, 10, guests) * len(guests),
        "guests by editing": add_guests_later(cy, 1, 10, guests) * len(guests),
        "lines": claim_what_fits(ann, 1, 600, guests[:4]),
        "pending": 2 + count_until_refused(150, lambda day: claim_what_fits(ann, 2 + day, 10, guests)),
        "drafts": count_until_refused(150, lambda day: bo.start_report(date(day))),
    }
    assert list(limits.values()) == [2_000, 2_000, 500, 50, 50], limits

    # A day within the allowance needs no manager, so it's still taken.
    ann.claim([dinner(200, [], amount=20)])

    cy.claim([dinner(0, [])])
    assert bo.call("approvals/waiting")[-1]["employee"] == "cy"

    # All of that moves to a stand-in at once.
    days = [it["which"] for it in bo.call("approvals/waiting")]
    di, di_id = hire(admin, "di")
    name_stand_in(admin, bo_id, di_id)
    assert [it["which"] for it in di.call("approvals/waiting")] == days
    assert bo.call("approvals/waiting") == []
