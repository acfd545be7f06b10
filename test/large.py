#!/usr/bin/env python3
# Runs a whole season's disruptions through the built program, and one party of absurd size.
import datetime
import decimal
import json
import os
import subprocess

START = datetime.datetime(2027, 3, 1, tzinfo=datetime.timezone.utc)
POLICY = {
    "delay_bands": [{"min_delay_minutes": 60, "percent": 25}],
    "pointless_return": {"min_delay_minutes": 90, "stay_lost_percent": 50},
    "meals": {"min_delay_minutes": 60, "per_traveler_per_day": 20, "max_days": 3},
}


def hop(number, late_hours):
    departs = START + datetime.timedelta(hours=2 * number + late_hours)
    return {
        "from_port": f"port {number}",
        "to_port": f"port {number + 1}",
        "departs": departs.isoformat(),
        "arrives": (departs + datetime.timedelta(hours=1)).isoformat(),
    }


# Each crossing costs 100 and is an hour late, so it earns 25. The meals earn 40 in all.
def party(reference, crossings, receipts):
    return {
        "reference": reference,
        "travelers": 2,
        "outward": {
            "booked": [hop(n, 0) | {"passage_fare": 100} for n in range(crossings)],
            "traveled": {"sailed": [hop(n, 1) | {"replaces": [n + 1]} for n in range(crossings)]},
            "receipts": [{"id": f"r{n}", "expense": "meals", "amount": 30} for n in range(receipts)],
        },
        "vouchers": [{"id": "v", "amount": 5, "accepted": True}],
    }


def payable(parties):
    output = subprocess.run(
        [os.environ["PROGRAM"], "--json", "policy", "-"],
        input=json.dumps(parties).encode(), stdout=subprocess.PIPE, check=True, timeout=120,
    ).stdout
    return [award["payable"] for award in json.loads(output, parse_float=decimal.Decimal)]


def refusals(parties):
    run = subprocess.run(
        [os.environ["PROGRAM"], "policy", "-"],
        input=json.dumps(parties).encode(), capture_output=True, timeout=120,
    )
    assert (run.returncode, run.stdout) == (1, b"")
    return run.stderr.decode().splitlines()


with open("policy", "w") as file:
    json.dump(POLICY, file)

assert payable([party(f"p{n}", 2, 2) for n in range(50_000)]) == [2 * 25 + 40 - 5] * 50_000
assert payable([party("tour", 3_000, 100_000)]) == [3_000 * 25 + 40 - 5]

# Every party is foggy, and the second half repeats one reference. No line may be lost or merged.
foggy = party("p", 1, 0)
foggy["outward"]["causes"] = ["fog"]
references = [f"p{n}" for n in range(25_000)] + ["P0"] * 25_000
assert refusals([foggy | {"reference": reference} for reference in references]) == [
    f"crossing-award: party p{n}: the policy doesn't list the cause fog" for n in range(25_000)
] + ["crossing-award: party P0: it's listed twice"] * 25_000

# By date. Each ship of a tour leaves an hour late, so the party waits ashore for an hour before each.
with open("policy", "w") as file:
    json.dump(POLICY | {
        "lodging": {"min_delay_minutes": 60, "per_traveler_per_day": 80, "max_days": 2**63 - 1},
        "by_date": {"utc_offset_minutes": 0, "night_minutes": 60},
    }, file)


# The meals are all for the first date, and each hotel is for 31 nights of its own at 10 a night.
def dated(reference, crossings, meals, hotels):
    booking = party(reference, crossings, meals)
    receipts = booking["outward"]["receipts"]
    for receipt in receipts:
        receipt["date"] = START.date().isoformat()
    for n in range(hotels):
        date = START.date() + datetime.timedelta(days=31 * n - 1)
        receipts.append(
            {"id": f"h{n}", "expense": "lodging", "amount": 310, "date": date.isoformat(), "nights": 31}
        )
    return booking


assert payable([dated(f"p{n}", 2, 2, 1) for n in range(50_000)]) == [2 * 25 + 40 + 10 - 5] * 50_000

# The tour takes 250 days from midnight, so it has a part of 251 nights.
assert payable([dated("tour", 3_000, 100_000, 90_000)]) == [3_000 * 25 + 40 + 251 * 10 - 5]

# This party waits out the calendar, so each of nearly three million nights is repaid.
patient = dated("patient", 1, 0, 90_000)
patient["outward"] |= {"traveled": "canceled", "waited_until": "9999-12-31T23:59:59Z"}
assert payable([patient]) == [100 + 90_000 * 310 - 5]

# A least refund of 20 each raises every crossing's 25 to 40. The largest one stops at the fare.
for least, refund in [(20, 40), (92_233_720_368_547_758, 100)]:
    with open("policy", "w") as file:
        json.dump(POLICY | {"min_delay_refund": least}, file)
    assert payable([party("tour", 3_000, 0)]) == [3_000 * refund - 5]
