#!/usr/bin/env python3
"""Pays back a very large district's overpayments, and then bounces a check of every permit."""
import json
import sys
from decimal import Decimal

sys.dont_write_bytecode = True
from large_district import AS_OF, permits, run, save

LATER = "2027-01-09"
for one in permits.values():
    one["payments"]["R0"]["bounced"] = LATER
save(permits)
before = json.loads(run("--json"), parse_float=Decimal)
overpaid = [each for each in before["refunds"] if each["reason"] == "overpaid"]
for refund in overpaid:
    paid = {"date": AS_OF, "reason": "overpaid", "principal": str(refund["principal"])}
    permits[refund["permit"]]["payments"][refund["payment"]]["refunded"] = [paid]
save(permits)
after = json.loads(run("--json", as_of=LATER), parse_float=Decimal)

for name in ["payments", "matches", "refunds"]:
    assert any(line["payment"] == "R0" for line in before[name])
    assert all(line["payment"] != "R0" for line in after[name])
good = sum(line["balance"]["collected"] for line in before["payments"] if line["payment"] != "R0")
assert sum(zone["balance"]["collected"] for zone in after["zones"]) == good

# Only good checks pay for homes, and none of their money that's overpaid or has been paid back.
overpaid += [each for each in after["refunds"] if each["reason"] == "overpaid"]
good -= sum(each["principal"] for each in overpaid)
owed_back = sum(debt["amount"] for debt in after["owed_back"])
assert owed_back > 0
assert sum(fee["amount"] - fee["unpaid"] for fee in after["fees"]) == good + owed_back

# The same checks are found to have bounced on their own dates, and every refund still stands.
for one in permits.values():
    one["payments"]["R0"]["bounced"] = one["payments"]["R0"]["date"]
save(permits)
assert json.loads(run("--json", as_of=LATER), parse_float=Decimal) == after
