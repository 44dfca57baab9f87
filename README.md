# retake

Keeps a budget as a durable log of bulk updates, and answers the question: what would it show today if one earlier update had been different? It replays only the statements and lines that the change could reach, and lists each difference with the statements that carried it.

## Try it

`stet build` writes the program to tmp/main.

    tmp/main init tmp/film example/budget.csv
    tmp/main apply tmp/film --file example/updates.txt
    tmp/main what-if tmp/film 2 --was "set rate = rate * 103% where dept = 'Camera'" --explain

With the smaller rise, the camera operator would also have missed a later allowance. The answer includes:

    line  item                     column         real   what if    change  carried by
    2102  Camera operator          rate         808.50    793.10    -15.40  2
    2102  Camera operator          allowance    100.00     60.00    -40.00  2 6
    2102  Camera operator          total      29980.50  28152.30  -1828.20  2 6 7
    9001  Contingency              total      42682.22  42365.40   -316.82  2 6 7 8

    statement  role      replayed for
            1  supplier  days 2101-2103
            2  changed   rate 2101-2103
            3  skipped
            4  skipped
            5  supplier  days 2101-2103
            6  affected  allowance 2101-2103
            7  affected  total 2101-2103
            8  affected  total 9001

## Commands

| Command | What it does |
|-|-|
| `init FOLDER CSV` | Creates a budget. `--checkpoint-every N` changes the default of 50 statements. |
| `apply FOLDER STATEMENT...` | Records updates, all or none. `--file FILE` reads one from each line instead, and `-` is standard input. |
| `show FOLDER` | Prints the budget. It takes `--after N` and `--csv`. |
| `log FOLDER` | Lists the statements with their numbers. |
| `what-if FOLDER N` | Imagines that statement N `--was STATEMENT`, or was `--dropped`. `--explain` lists what was replayed, `--verify` checks the differences against a full replay, and `--csv` prints just them. |
| `repair FOLDER` | Rebuilds missing or damaged checkpoints. Until then, commands warn and use the log. A damaged `log` or `head` file has to be restored from a backup. |

The exit code is 1 if something was refused or the changed past couldn't have run, 2 for a wrong command line, 3 for trouble with a file, and 4 if only the output was lost.

## Budgets and statements

The CSV's first column gives each line a whole number of its own. The others are text, or amounts with two decimal places, written plainly as in `-1200.50`. A heading can choose, as `code:text` and `exchange_rate:4` do.

    set rate = max(rate * 104%, 500), days = days + 1 where dept in ('Grip', 'Sound')  # a comment
    set total = 10% * sum(total where line between 1000 and 8999) where line = 9001

Formulas have `+ - * /`, `min(a, b)`, `max(a, b)` and `sum(COLUMN where …)`, and `5%` is just 0.05. Conditions have `= <> < <= > >=`, `between`, `in`, `not`, `and` and `or`. Every part of a statement reads the budget as it was before that statement, and a total changes only when a statement sets it. Arithmetic is exact, and each result is rounded once, with a half going away from zero.

## How it works

With each statement, the log keeps the lines that it selected, the lines that each condition ruled out, and its sums (src/store.stet). A question traces forward through those to find the cells that could differ (src/impact.stet), and then backward to find the statements and checkpoints that supply their inputs (src/slice.stet). It replays that slice in memory for both pasts (src/replay.stet), and follows each difference as it goes (src/carriers.stet).

On 100,000 lines and 1,025 statements, a change to one department in the first statement is answered in about 0.1 s, and a change to every line in about 1 s. Replaying both pasts in full takes about 4 s.

## What's proved, and what's tested

Proved:
- Asking a question only reads files.
- The trace loses no difference at a later statement. If two budgets differ only in the traced cells, then after that statement runs in full on both, they still differ only in the traced cells.
- The choice for one statement skips it only if the trace reported no effect on it and it set no needed cell. Each needed cell is worked out there or asked of an earlier statement, and so are the cells that its formula reads on the same line.
- An update that fails changes no line, and rounding moves a result by at most half of its column's last place.
- A batch is confirmed only once it's committed, and committed only after the log has been synced.

Only tested:
- That a whole answer matches a full replay to the cent. The proofs cover single steps, and not how they're joined, the changed statement's own cells, the inputs of sums and conditions, or the use of checkpoints. Thousands of random histories are compared with an independent model, and test/large.py does the same for the built program.
- The lists of carriers, the arithmetic, and reading statements and CSV.
- That a batch is whole or absent after a kill, a power cut or a failing disk, and that commands can run at the same time.

Checked at run time: the checksum of each budget file that's read, overflow, and with `--verify`, the differences.
