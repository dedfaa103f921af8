#!/usr/bin/env python3
"""Runs a large firm's year through the built program, and checks each person's totals.

To try other sizes by hand: PROGRAM=tmp/typhoon test/large.py EMPLOYEES DAYS
"""
import datetime
import json
import os
import subprocess
import sys
import time

employee_count, day_count = map(int, sys.argv[1:] or (300, 365))
days = [datetime.date(2027, 1, 1) + datetime.timedelta(n) for n in range(day_count)]
storm_days = days[::10]
districts = [f"County {n % 22}/District {n}" for n in range(368)]


def hours(day, start, end):
    return {"from": f"{day} {start}", "to": f"{day} {end}"}


# On a storm day, each of the 22 counties closes from 14:00.
announcements = [
    {
        "id": f"{day}/{county}",
        "announced": f"{day} 11:{county:02}",
        "areas": [f"County {county}"],
        "hours": hours(day, "14:00", "24:00"),
    }
    for day in storm_days
    for county in range(22)
]

# Everyone works until 15:00 each day. On storm days, they had leave booked from 16:00.
shifts = [hours(day, *part) for day in days for part in (("09:00", "12:00"), ("13:00", "18:00"))]
worked = [{"site": "office", "hours": hours(day, "09:00", "15:00")} for day in days]
leave = [
    {"id": f"{day}", "kind": "annual", "hours": hours(day, "16:00", "18:00"), "charged_minutes": 90}
    for day in storm_days
]
employees = [
    {
        "id": f"e{n}",
        "hourly_wage": 200 + n,
        "home": districts[n % 368],
        "office": districts[0],
        "route": [districts[(n + step) % 368] for step in (1, 2, 3)],
        "shifts": shifts,
        "worked": worked,
        "leave": leave,
    }
    for n in range(employee_count)
]
policy = {
    "storm_rate": 2,
    "excused_rate": 1,
    "remote_work": "ordinary",
    "leave": {"annual": {"rate": 1}},
}
records = json.dumps(
    {
        "districts": districts,
        "policy": policy,
        "announcements": announcements,
        "employees": employees,
    }
).encode()

started = time.monotonic()
ran = subprocess.run([os.environ["PROGRAM"]], input=records, stdout=subprocess.PIPE, check=True)
print(f"{len(records) / 1e6:.0f} MB took {time.monotonic() - started:.1f} s")

statements = json.loads(ran.stdout)
assert len(statements) == employee_count
for n, statement in enumerate(statements):
    # A storm day adds one hour's premium and three excused hours to the usual five hours.
    assert statement["total_pay"] == (200 + n) * (5 * day_count + 4 * len(storm_days))
    assert [refund["minutes"] for refund in statement["leave_handed_back"]] == [90] * len(storm_days)
    assert statement["unscheduled_minutes"] == 60 * day_count
