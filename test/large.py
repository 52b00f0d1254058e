#!/usr/bin/env python3
"""Runs the built program on a very large district, and checks that its report adds up."""
import json
import os
import subprocess
import sys
from collections import Counter
from decimal import Decimal

sys.dont_write_bytecode = True
from large_district import AS_OF, PROJECTS, TOWER_HOMES, day, home, permits, projects, run, save, zones

save(permits)
report = json.loads(run("--json"), parse_float=Decimal)
assert f"{report['refunds_total']:,}" in run()

collected = sum(each["amount"] for one in permits.values() for each in one["payments"].values())
spent = sum(match["amount"] for match in report["matches"])
held = sum(zone["balance"]["held"] for zone in report["zones"])
refunded = sum(refund["principal"] for refund in report["refunds"])
assert spent > 0 and held > 0 and refunded > 0
assert collected == spent + held + refunded
assert spent + sum(part["amount"] for part in report["uncovered"]) == PROJECTS * 100 * 5000

lines = {(line["permit"], line["payment"]): line for line in report["payments"]}
drawn = Counter()
for match in report["matches"]:
    key = match["permit"], match["payment"]
    assert lines[key]["zone"] == projects[match["project"]]["zone"]
    assert lines[key]["date"] <= match["date"] <= lines[key]["deadline"]
    drawn[key] += match["amount"]
assert all(line["balance"]["spent"] == drawn[key] for key, line in lines.items())

# Paying every other refund, owner by owner, strikes out just those.
for refund in report["refunds"][::2]:
    payment = permits[refund["permit"]]["payments"][refund["payment"]]
    paid = {"date": AS_OF, "principal": str(refund["principal"])}
    paid.update(reason=refund["reason"], home=refund.get("home"))
    payment.setdefault("refunded", []).append(paid)
save(permits)
assert json.loads(run("--json"), parse_float=Decimal)["refunds"] == report["refunds"][1::2]

# The other overpayments are paid late, after each permit has undone its cuts and added a home.
LATER, LAST = "2027-01-09", "2027-01-10"
for one in permits.values():
    _, second = one["plans"].values()
    one["plans"][LATER] = {**second, "new lot": home()}
for cut in report["reductions"]:
    first, _, third = permits[cut["permit"]]["plans"].values()
    third[cut["home"]] = first[cut["home"]]
for refund in report["refunds"][1::2]:
    if refund["reason"] == "overpaid":
        payment = permits[refund["permit"]]["payments"][refund["payment"]]
        paid = {"date": LAST, "reason": "overpaid", "principal": str(refund["principal"])}
        payment.setdefault("refunded", []).append(paid)
save(permits)
late = json.loads(run("--json", as_of=LAST), parse_float=Decimal)
before = {(fee["permit"], fee["home"]): fee["amount"] for fee in report["fees"]}
after = {(fee["permit"], fee["home"]): fee["amount"] for fee in late["fees"]}
for cut in report["reductions"]:
    key = cut["permit"], cut["home"]
    assert after[key] == before[key] + cut["amount"]

# Nothing that has been paid back as overpaid pays for a home.
every_refund = report["refunds"] + late["refunds"]
overpaid = sum(each["principal"] for each in every_refund if each["reason"] == "overpaid")
assert sum(fee["amount"] - fee["unpaid"] for fee in late["fees"]) == collected - overpaid

# Every lot is renumbered, and nothing changes but its id.
for one in permits.values():
    latest = one["plans"][LATER]
    one["plans"][LAST] = {f"{lot}A": {**design, "was": lot} for lot, design in latest.items()}
save(permits)
for name in ["extra_charges", "reductions", "fees", "refunds"]:
    for line in late[name]:
        if "home" in line:
            line["home"] += "A"
for line in late["payments"]:
    parts = [{**part, "home": part["home"] + "A"} for part in line["pays_for"]]
    line["pays_for"] = sorted(parts, key=lambda part: part["home"])
assert json.loads(run("--json", as_of=LAST), parse_float=Decimal) == late

# Half of a tower is paid for, by one deposit or by many, and then makes way for that half's buyers.
lots = [f"lot {n:05}" for n in range(TOWER_HOMES)]
first_half = lots[: TOWER_HOMES // 2]
flat = {"kind": "flat", "square_feet": 400}  # It costs 1,900 in 2000.
bought = {lot: {"date": day(20), "amount": 1900, "homes": [lot]} for lot in first_half}
deposits = {
    "one": {"D": {"date": day(0), "amount": 1900 * len(first_half)}},
    "many": {f"D{lot}": {"date": day(15), "amount": 1900} for lot in first_half},
}
tower = {"zone": zones[0], "developer": "Builder", "plans": {day(10): dict.fromkeys(lots, flat)}}
permits = {name: {**tower, "payments": {**paid, **bought}} for name, paid in deposits.items()}
save(permits)
towers = json.loads(run("--json", as_of=day(20)), parse_float=Decimal)
assert not towers["refunds"] and all(fee["unpaid"] == 0 for fee in towers["fees"])
for line in towers["payments"]:
    if line["payment"] in bought:
        assert line["pays_for"] == [{"home": line["payment"], "amount": 1900}]

# A report that can't be written mustn't look like a success.
if os.path.exists("/dev/full"):
    with open("/dev/full", "w") as full:
        command = [os.environ["PROGRAM"], "large.json", "--as-of", AS_OF]
        lost = subprocess.run(command, stdout=full, stderr=subprocess.PIPE, text=True)
    assert lost.returncode == 3 and "the output is incomplete" in lost.stderr
