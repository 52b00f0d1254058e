#!/usr/bin/env python3
"""Runs the built program on a very large district, and checks that its report adds up."""
import json
import os
import random
import subprocess
from collections import Counter
from datetime import date, timedelta
from decimal import Decimal

PERMITS, PROJECTS, ZONES, TOWER_HOMES = 30_000, 1_000, 20, 20_000
START, AS_OF = date(2000, 1, 1), "2027-01-08"
rng = random.Random(1)


def day(offset):
    return str(START + timedelta(offset))


def home():
    return {"kind": rng.choice(["house", "flat"]), "square_feet": rng.randrange(600, 3000)}


def permit(zone, homes, payments):
    issued = rng.randrange(9000)
    first = {f"lot {n}": home() for n in range(homes)}
    second = {lot: home() if rng.random() < 0.3 else design for lot, design in first.items()}
    return {
        "zone": zone,
        "developer": "Builder",
        "plans": {day(issued): first, day(issued + 200): second},
        "payments": {
            f"R{n}": {"date": day(issued + rng.randrange(400)), "amount": 6000 * homes // payments}
            for n in range(payments)
        },
        "sales": {lot: {day(issued + 500): f"Owner of {lot}"} for lot in first},
    }


zones = [f"zone {n}" for n in range(ZONES)]
rates = [
    {"kind": kind, "from": f"{2000 + n}-01-01", "per_home": 1000 + 50 * n, "per_square_foot": 2.25}
    for kind in ["house", "flat"]
    for n in range(27)
]
permits = {f"P{n}": permit(rng.choice(zones), 4, 2) for n in range(PERMITS)}
permits["paid at once"] = permit(zones[0], TOWER_HOMES, 1)
permits["paid home by home"] = permit(zones[1], TOWER_HOMES, TOWER_HOMES)
projects = {
    f"J{n}": {
        "zone": rng.choice(zones),
        "classrooms_added": rng.randrange(10),
        "spending": [{"date": day(rng.randrange(9800)), "amount": 5000} for _ in range(100)],
    }
    for n in range(PROJECTS)
}
rules = {
    "years_to_spend": 6,
    "interest_percent": 2.5,
    "unspent_goes_to": "owner",
    "zones": {zone: {"rates": rates} for zone in zones},
}


def save():
    with open("large.json", "w") as file:
        json.dump({"rules": rules, "permits": permits, "projects": projects}, file)


def run(*options, as_of=AS_OF):
    command = [os.environ["PROGRAM"], "large.json", "--as-of", as_of, *options]
    return subprocess.run(command, check=True, stdout=subprocess.PIPE, text=True).stdout


save()
report = json.loads(run("--json"), parse_float=Decimal)
assert f"{report['refunds_total']:,}" in run()

collected = sum(each["amount"] for one in permits.values() for each in one["payments"].values())
spent = sum(match["amount"] for match in report["matches"])
held = sum(zone["balance"]["held"] for zone in report["zones"])
refunded = sum(refund["principal"] for refund in report["refunds"])
assert spent > 0 and held > 0 and refunded > 0
assert collected == spent + held + refunded
assert spent + sum(part["amount"] for part in report["uncovered"]) == PROJECTS * 100 * 5000

lines = {(line["permit"], line["payment"]): line for line in report["payments"]}
drawn = Counter()
for match in report["matches"]:
    key = match["permit"], match["payment"]
    assert lines[key]["zone"] == projects[match["project"]]["zone"]
    assert lines[key]["date"] <= match["date"] <= lines[key]["deadline"]
    drawn[key] += match["amount"]
assert all(line["balance"]["spent"] == drawn[key] for key, line in lines.items())

# Paying every other refund, owner by owner, strikes out just those.
for refund in report["refunds"][::2]:
    payment = permits[refund["permit"]]["payments"][refund["payment"]]
    paid = {"date": AS_OF, "principal": str(refund["principal"])}
    paid.update(reason=refund["reason"], home=refund.get("home"))
    payment.setdefault("refunded", []).append(paid)
save()
assert json.loads(run("--json"), parse_float=Decimal)["refunds"] == report["refunds"][1::2]

# The other overpayments are paid late, after each permit has undone its cuts and added a home.
LATER, LAST = "2027-01-09", "2027-01-10"
for one in permits.values():
    _, second = one["plans"].values()
    one["plans"][LATER] = {**second, "new lot": home()}
for cut in report["reductions"]:
    first, _, third = permits[cut["permit"]]["plans"].values()
    third[cut["home"]] = first[cut["home"]]
for refund in report["refunds"][1::2]:
    if refund["reason"] == "overpaid":
        payment = permits[refund["permit"]]["payments"][refund["payment"]]
        paid = {"date": LAST, "reason": "overpaid", "principal": str(refund["principal"])}
        payment.setdefault("refunded", []).append(paid)
save()
late = json.loads(run("--json", as_of=LAST), parse_float=Decimal)
before = {(fee["permit"], fee["home"]): fee["amount"] for fee in report["fees"]}
after = {(fee["permit"], fee["home"]): fee["amount"] for fee in late["fees"]}
for cut in report["reductions"]:
    key = cut["permit"], cut["home"]
    assert after[key] == before[key] + cut["amount"]

# Nothing that has been paid back as overpaid pays for a home.
every_refund = report["refunds"] + late["refunds"]
overpaid = sum(each["principal"] for each in every_refund if each["reason"] == "overpaid")
assert sum(fee["amount"] - fee["unpaid"] for fee in late["fees"]) == collected - overpaid

# Every lot is renumbered, and nothing changes but its id.
for one in permits.values():
    latest = one["plans"][LATER]
    one["plans"][LAST] = {f"{lot}A": {**design, "was": lot} for lot, design in latest.items()}
save()
for name in ["extra_charges", "reductions", "fees", "refunds"]:
    for line in late[name]:
        if "home" in line:
            line["home"] += "A"
for line in late["payments"]:
    parts = [{**part, "home": part["home"] + "A"} for part in line["pays_for"]]
    line["pays_for"] = sorted(parts, key=lambda part: part["home"])
assert json.loads(run("--json", as_of=LAST), parse_float=Decimal) == late

# The first report's overpayments are paid back, and then each permit's R0 bounces.
for one in permits.values():
    for payment in one["payments"].values():
        payment["refunded"] = []
    one["payments"]["R0"]["bounced"] = LATER
overpaid = [each for each in report["refunds"] if each["reason"] == "overpaid"]
for refund in overpaid:
    paid = {"date": AS_OF, "reason": "overpaid", "principal": str(refund["principal"])}
    permits[refund["permit"]]["payments"][refund["payment"]]["refunded"].append(paid)
save()
bounced = json.loads(run("--json", as_of=LATER), parse_float=Decimal)
for name in ["payments", "matches", "refunds"]:
    assert bounced[name] and all(line["payment"] != "R0" for line in bounced[name])
good = collected - sum(one["payments"]["R0"]["amount"] for one in permits.values())
assert sum(zone["balance"]["collected"] for zone in bounced["zones"]) == good
overpaid += [each for each in bounced["refunds"] if each["reason"] == "overpaid"]
good -= sum(each["principal"] for each in overpaid if each["payment"] != "R0")
assert sum(fee["amount"] - fee["unpaid"] for fee in bounced["fees"]) == good

# Half of a tower is paid for, by one deposit or by many, and then makes way for that half's buyers.
lots = [f"lot {n:05}" for n in range(TOWER_HOMES)]
first_half = lots[: TOWER_HOMES // 2]
flat = {"kind": "flat", "square_feet": 400}  # It costs 1,900 in 2000.
bought = {lot: {"date": day(20), "amount": 1900, "homes": [lot]} for lot in first_half}
deposits = {
    "one": {"D": {"date": day(0), "amount": 1900 * len(first_half)}},
    "many": {f"D{lot}": {"date": day(15), "amount": 1900} for lot in first_half},
}
tower = {"zone": zones[0], "developer": "Builder", "plans": {day(10): dict.fromkeys(lots, flat)}}
permits = {name: {**tower, "payments": {**paid, **bought}} for name, paid in deposits.items()}
save()
towers = json.loads(run("--json", as_of=day(20)), parse_float=Decimal)
assert not towers["refunds"] and all(fee["unpaid"] == 0 for fee in towers["fees"])
for line in towers["payments"]:
    if line["payment"] in bought:
        assert line["pays_for"] == [{"home": line["payment"], "amount": 1900}]

# A report that can't be written mustn't look like a success.
if os.path.exists("/dev/full"):
    with open("/dev/full", "w") as full:
        command = [os.environ["PROGRAM"], "large.json", "--as-of", AS_OF]
        lost = subprocess.run(command, stdout=full, stderr=subprocess.PIPE, text=True)
    assert lost.returncode == 3 and "the output is incomplete" in lost.stderr
