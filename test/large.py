#!/usr/bin/env python3
"""Runs the built program, $PROGRAM, on a large budget, and compares each answer with a full replay
that's done here in whole cents. The optional arguments are the numbers of lines and statements."""
import csv
import random
import sys

from common import money, run

LINES, STATEMENTS = map(int, sys.argv[1:] or [5000, 625])
AMOUNTS = ["rate", "days", "allowance", "total"]
rng = random.Random(7)


# An update is its text, the column that it sets, a test of a row, and the new value for a row.
def rise(dept, percent):
    change = f"+ {percent - 100}%" if dept % 2 else f"* {percent}%"
    return (f"set rate = rate {change} where dept = 'D{dept}'", "rate",
            lambda row: row["dept"] == f"D{dept}",
            lambda row, rows: (row["rate"] * percent + 50) // 100)


def extra_day(low, high):
    return (f"set days = days + 1 where line between {low} and {high}", "days",
            lambda row: low <= row["line"] <= high,
            lambda row, rows: row["days"] + 100)


def allowance(dept, above):
    return (f"set allowance = allowance + 2.5 where dept = 'D{dept}' and rate > {above}", "allowance",
            lambda row: row["dept"] == f"D{dept}" and row["rate"] > above * 100,
            lambda row, rows: row["allowance"] + 250)


EVERYONE = ("set rate = rate + 1", "rate", lambda row: True, lambda row, rows: row["rate"] + 100)
TOTALS = ("set total = (rate + allowance) * days where line > 0", "total",
          lambda row: row["line"] > 0,
          lambda row, rows: ((row["rate"] + row["allowance"]) * row["days"] + 50) // 100)
CONTINGENCY = ("set total = 10% * sum(total where line > 0) where line = 0", "total",
               lambda row: row["line"] == 0,
               lambda row, rows: (sum(other["total"] for other in rows[1:]) + 5) // 10)


def update_number(number):
    if number % 25 == 24:
        return TOTALS
    if number % 25 == 0:
        return CONTINGENCY
    dept, low = rng.randrange(40), rng.randrange(LINES)
    return rng.choice([rise(dept, rng.randrange(95, 110)), extra_day(low, low + LINES // 20),
                       allowance(dept, rng.randrange(900))])


def full_replay(history):
    rows = [dict(row) for row in opening]
    for _, column, selects, value in history:
        for row, cents in [(row, value(row, rows)) for row in rows if selects(row)]:
            row[column] = cents
    return rows


def as_csv(rows):
    lines = [[str(row["line"]), row["dept"], *(money(row[name]) for name in AMOUNTS)] for row in rows]
    return "".join(",".join(line) + "\n" for line in [["line", "dept", *AMOUNTS], *lines])


opening = [{"line": line, "dept": f"D{line * 40 // LINES}", "rate": rng.randrange(20000, 90000),
            "days": 50 * rng.randrange(80), "allowance": 6000, "total": 0} for line in range(LINES)]
updates = [rise(3, 105)] + [update_number(number) for number in range(2, STATEMENTS + 1)]
with open("budget.csv", "w") as file:
    file.write(as_csv(opening))

run("init", "film", "budget.csv")
run("apply", "film", "--file", "-", stdin="\n".join(update[0] for update in updates))
real = full_replay(updates)
assert run("show", "film", "--csv") == as_csv(real)

with open("export.csv", "w") as file:
    file.write(run("show", "film", "--export"))
run("init", "again", "export.csv")
assert run("show", "again", "--csv") == as_csv(real)

for number, replacement in [(1, [rise(3, 103)]), (1, [EVERYONE]), (STATEMENTS // 2 + 1, [])]:
    imagined = full_replay(updates[:number - 1] + replacement + updates[number:])
    expected = [(str(a["line"]), name, money(a[name]), money(b[name]))
                for a, b in zip(real, imagined) for name in AMOUNTS if a[name] != b[name]]
    change = ["--was", replacement[0][0]] if replacement else ["--dropped"]
    answer = csv.DictReader(run("what-if", "film", str(number), *change, "--csv").splitlines())
    found = [(row["line"], row["column"], row["real"], row["what if"]) for row in answer]
    assert expected and found == expected, f"wrong differences for {change}"

# A change to one department leaves most of the log alone.
explanation = run("what-if", "film", "1", "--dropped", "--explain", "--verify")
assert explanation.count(" skipped\n") > 0.8 * STATEMENTS
