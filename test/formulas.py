#!/usr/bin/env python3
"""Runs the built program, $PROGRAM, on a budget with 40 standing formulas, and compares each answer
with a full replay that's done here in whole cents. The optional arguments are the numbers of lines
and statements."""
import csv
import random
import sys
from decimal import Decimal

from common import money, run

LINES, STATEMENTS = map(int, sys.argv[1:] or [3000, 600])
DEPTS = 37
FIRST = DEPTS + 2  # Lines 0 to 36 are the departments' totals, then the contingency and grand total.
rng = random.Random(7)


# An update is its text, the column that it sets, a test of a row, and the new value for a row.
def rise(dept, percent):
    change = f"+ {percent - 100}%" if dept % 2 else f"* {percent}%"
    return (f"set rate = rate {change} where dept = 'D{dept}'", "rate",
            lambda row: row["dept"] == f"D{dept}", lambda row: (row["rate"] * percent + 50) // 100)


def extra_day(low, high):
    return (f"set days = days + 1 where line between {low} and {high}", "days",
            lambda row: low <= row["line"] <= high, lambda row: row["days"] + 100)


def move(line, dept):
    return (f"set dept = 'D{dept}' where line = {line}", "dept",
            lambda row: row["line"] == line, lambda row: f"D{dept}")


EVERYONE = (f"set rate = rate + 1 where line >= {FIRST}", "rate",
            lambda row: row["line"] >= FIRST, lambda row: row["rate"] + 100)

# After a change to every rate, this puts every line's department in doubt.
PROMOTION = ("set dept = 'D0' where rate > 890", "dept",
             lambda row: row["rate"] > 89000, lambda row: "D0")

# Each formula is made before those that feed it.
FORMULAS = [
    f"keep total = sum(total where line <= {DEPTS}) where line = {DEPTS + 1}",
    f"keep total = 10% * sum(total where dept <> 'Sum') where line = {DEPTS}",
    *(f"keep total = sum(total where dept = 'D{dept}') where line = {dept}" for dept in range(DEPTS)),
    "keep total = rate * days where dept <> 'Sum'",
]


def any_update():
    dept, low = rng.randrange(DEPTS), rng.randrange(FIRST, LINES)
    return rng.choice([rise(dept, rng.randrange(95, 106)), extra_day(low, low + LINES // 20),
                       rise(dept, 101), move(low, dept), EVERYONE])


# No update reads a total, so the formulas only have to be worked out at the end.
def full_replay(history, extra_cents=0):
    rows = [dict(row) for row in opening]
    for _, column, selects, value in history:
        for row in filter(selects, rows):
            row[column] = value(row)
    for row in rows[FIRST:]:
        row["total"] = (row["rate"] * row["days"] + 50) // 100 + extra_cents
        rows[int(row["dept"][1:])]["total"] += row["total"]
    rows[DEPTS]["total"] = (sum(row["total"] for row in rows[FIRST:]) + 5) // 10
    rows[DEPTS + 1]["total"] = sum(row["total"] for row in rows[:DEPTS + 1])
    return [{name: money(cell) if name in ["rate", "days", "total"] else str(cell)
             for name, cell in row.items()} for row in rows]


opening = [{"line": line, "dept": "Sum", "rate": 0, "days": 0, "total": 0} for line in range(FIRST)]
opening += [{"line": line, "dept": f"D{line * DEPTS // LINES}", "rate": rng.randrange(20000, 90000),
             "days": 50 * rng.randrange(80), "total": 0} for line in range(FIRST, LINES)]
with open("formulas.csv", "w") as file:
    file.write("line,dept,rate,days,total\n")
    for row in opening:
        file.write(f"{row['line']},{row['dept']},{money(row['rate'])},{money(row['days'])},0\n")

updates = [rise(3, 105), EVERYONE, PROMOTION]
updates += [any_update() for _ in range(STATEMENTS - len(FORMULAS) - len(updates))]
run("init", "kept", "formulas.csv")
run("apply", "kept", "--file", "-", stdin="\n".join(FORMULAS + [update[0] for update in updates]))
real = full_replay(updates)
assert list(csv.DictReader(run("show", "kept", "--csv").splitlines())) == real

last = len(FORMULAS)
for number, change, imagined in [
    (last + 1, ["--dropped"], full_replay(updates[1:])),
    (last + 1, ["--dropped", "--verify"], full_replay(updates[1:])),
    (last + 2, ["--dropped"], full_replay(updates[:1] + updates[2:])),
    (last, ["--was", "keep total = rate * days + 1 where dept <> 'Sum'"], full_replay(updates, 100)),
]:
    expected = [(a["line"], name, a[name], b[name])
                for a, b in zip(real, imagined) for name in a if a[name] != b[name]]
    answer = csv.DictReader(run("what-if", "kept", str(number), *change, "--csv").splitlines())
    found = [(row["line"], row["column"], row["real"], row["what if"]) for row in answer]
    assert expected and found == expected, f"wrong differences for {number} {change}"

    # The departments' totals and the grand total are subtotals, but the contingency is a cost.
    changes = {int(line): Decimal(b) - Decimal(a) for line, name, a, b in expected if name == "total"}
    costs = [amount for line, amount in changes.items() if line == DEPTS or line >= FIRST]
    net = f"Net change in total: {sum(costs):+} ({len(changes) - len(costs)} subtotals left out)"
    assert net in run("what-if", "kept", str(number), *change).splitlines(), f"expected {net}"

# Nothing reads the grand total, and the log has its sum, so dropping it replays nothing else.
explanation = run("what-if", "kept", "1", "--dropped", "--explain")
assert explanation.count(" skipped\n") == STATEMENTS - 1
