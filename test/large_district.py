"""A very large district for the scripts here, and how to run the built program on it."""
import json
import os
import random
import subprocess
from datetime import date, timedelta

PERMITS, PROJECTS, ZONES, TOWER_HOMES = 30_000, 1_000, 20, 20_000
START, AS_OF = date(2000, 1, 1), "2027-01-08"
rng = random.Random(1)


def day(offset):
    return str(START + timedelta(offset))


def home():
    return {"kind": rng.choice(["house", "flat"]), "square_feet": rng.randrange(600, 3000)}


def permit(zone, homes, payments):
    issued = rng.randrange(9000)
    first = {f"lot {n}": home() for n in range(homes)}
    second = {lot: home() if rng.random() < 0.3 else design for lot, design in first.items()}
    return {
        "zone": zone,
        "developer": "Builder",
        "plans": {day(issued): first, day(issued + 200): second},
        "payments": {
            f"R{n}": {"date": day(issued + rng.randrange(400)), "amount": 6000 * homes // payments}
            for n in range(payments)
        },
        "sales": {lot: {day(issued + 500): f"Owner of {lot}"} for lot in first},
    }


zones = [f"zone {n}" for n in range(ZONES)]
rates = [
    {"kind": kind, "from": f"{2000 + n}-01-01", "per_home": 1000 + 50 * n, "per_square_foot": 2.25}
    for kind in ["house", "flat"]
    for n in range(27)
]
permits = {f"P{n}": permit(rng.choice(zones), 4, 2) for n in range(PERMITS)}
permits["paid at once"] = permit(zones[0], TOWER_HOMES, 1)
permits["paid home by home"] = permit(zones[1], TOWER_HOMES, TOWER_HOMES)
projects = {
    f"J{n}": {
        "zone": rng.choice(zones),
        "classrooms_added": rng.randrange(10),
        "spending": [{"date": day(rng.randrange(9800)), "amount": 5000} for _ in range(100)],
    }
    for n in range(PROJECTS)
}
rules = {
    "years_to_spend": 6,
    "interest_percent": 2.5,
    "unspent_goes_to": "owner",
    "zones": {zone: {"rates": rates} for zone in zones},
}


def save(permits):
    with open("large.json", "w") as file:
        json.dump({"rules": rules, "permits": permits, "projects": projects}, file)


def run(*options, as_of=AS_OF):
    command = [os.environ["PROGRAM"], "large.json", "--as-of", as_of, *options]
    return subprocess.run(command, check=True, stdout=subprocess.PIPE, text=True).stdout
