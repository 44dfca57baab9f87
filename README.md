# retake

retake is a command for a film's production accountant, whose budget has been changed by hundreds of bulk updates to rates, days and allowances. It keeps those updates in a durable log, and tells her what the budget would show today if one of them had been different. It replays only the updates and lines that the change could reach, and lists each difference with the updates that carried it.

It's proved that those differences are exactly the ones that replaying everything would give, and that asking changes no file. Reading what you type, reading the files back, the lists of carriers and printing the answer are only tested. [The last section](#whats-proved-and-whats-tested) has the details.

## Try it

Run `stet build`, which writes the program to tmp/main. Then create a budget from a CSV file, and apply eight updates to it:

    tmp/main init tmp/film example/budget.csv
    tmp/main apply tmp/film --file example/updates.txt

Each update is called a *statement*, and gets a number:

    Created a budget of 11 lines: item (text), dept (text), rate, days, allowance, total
    statement  lines  text
            1      7  set days = days + 2 where line between 2000 and 2999  # two weather days
            2      3  set rate = rate * 105% where dept = 'Camera'  # union rise
            3      2  set allowance = 175 where dept = 'Cast'
            4      2  set rate = rate + 25 where dept = 'Grip'
            5      5  set days = days + 1 where dept in ('Camera', 'Sound')  # test day
            6      4  set allowance = allowance + 40 where rate > 800 and dept <> 'Cast'
            7     10  set total = (rate + allowance) * days where line < 9000
            8      1  set total = 10% * sum(total where line < 9000) where line = 9001

Now ask what the budget would show if the union's rise had been 3% and not 5%:

    tmp/main what-if tmp/film 2 --was "set rate = rate * 103% where dept = 'Camera'" --explain

The answer shows that the camera operator would also have missed the allowance in statement 6:

    Statement 2
      real:    set rate = rate * 105% where dept = 'Camera'  # union rise  [3 lines]
      what if: set rate = rate * 103% where dept = 'Camera'  [3 lines]

    line  item                     column         real   what if    change  carried by
    2101  Director of photography  rate        1470.00   1442.00    -28.00  2
    2101  Director of photography  total      54950.00  53970.00   -980.00  2 7
    2102  Camera operator          rate         808.50    793.10    -15.40  2
    2102  Camera operator          allowance    100.00     60.00    -40.00  2 6
    2102  Camera operator          total      29980.50  28152.30  -1828.20  2 6 7
    2103  Focus puller             rate         572.78    561.87    -10.91  2
    2103  Focus puller             total      20881.74  20521.71   -360.03  2 7
    9001  Contingency              total      42682.22  42365.40   -316.82  2 6 7 8

    carrier  text
          2  set rate = rate * 105% where dept = 'Camera'  # union rise
          6  set allowance = allowance + 40 where rate > 800 and dept <> 'Cast'
          7  set total = (rate + allowance) * days where line < 9000
          8  set total = 10% * sum(total where line < 9000) where line = 9001

    8 cells would be different today.
    Net change in rate: -54.31
    Net change in allowance: -40.00
    Net change in total: -3485.05
    Replayed 6 of 8 statements.

    statement  role      replayed for
            1  supplier  days 2101-2103
            2  changed   rate 2101-2103
            3  skipped
            4  skipped
            5  supplier  days 2101-2103
            6  affected  allowance 2101-2103
            7  affected  total 2101-2103
            8  affected  total 9001

`carried by` lists the statements through which the change reached each cell. The last table comes from `--explain`. An `affected` statement is one that the change could reach, and a `supplier` was replayed only for a figure that another one needs.

## Commands

| Command | What it does |
|-|-|
| `init FOLDER CSV` | Creates a budget in that folder. A *checkpoint*, which is a copy of the figures, is saved every 50 statements, unless you give `--checkpoint-every N`. |
| `apply FOLDER STATEMENT...` | Records updates, all or none. `--file FILE` reads one from each line instead, and `-` is standard input. Giving both statements and `--file` exits with 1. |
| `show FOLDER` | Prints the budget. It takes `--after N`, and either `--csv`, for a spreadsheet, or `--export`, for `init`. |
| `log FOLDER` | Lists the statements with their numbers. `--standing` lists just the formulas that still stand. |
| `what-if FOLDER N` | Compares the real past with one in which statement N `--was STATEMENT`, or was `--dropped`. `--explain` lists what was replayed, `--verify` checks the differences against a full replay, and `--csv` prints just them. |
| `repair FOLDER` | Rebuilds damaged checkpoints and a lost head, as [Recovery](#recovery) explains. |

The exit code is 1 if something was refused or the changed past couldn't have run, 2 for a wrong command line, such as one that gives an option twice, 3 for trouble with a file, and 4 if only the output was lost.

## Budgets

The CSV's first column gives each line a whole number of its own. The others are text, or amounts with two decimal places, written plainly as in `-1200.50`. A heading can choose, as `code:text` and `exchange_rate:4` do. Extra decimal places are refused only if they aren't zero, so `1.500` opens as 1.50, and not as fifteen hundred. A column's name starts with a letter or `_`, and may go on with digits and combining marks too. Names ignore case, and are otherwise compared as written, so `í` isn't `i` with a separate accent.

A budget's lines and columns are fixed at `init`, so a line that may be needed later can start at zero. To add a line or a column, edit what `show --export` prints and `init` a new budget from it. The export has each column's kind in its heading, amounts with all their places, and texts exactly as they're stored. If a text has space around it, which `init` would trim, nothing is printed, and the first such line and its column are named. Use `--csv` for a spreadsheet, which would run an exported text such as `=A1`.

## Statements

A `set` stores new values on every line that meets its condition, or on all lines if it has none:

    set rate = max(rate * 104%, 500), days = days + 1 where dept in ('Grip', 'Sound')  # a comment
    set total = 10% * sum(total where line between 1000 and 8999) where line = 9001

Expressions have `+ - * /`, `min(a, b)`, `max(a, b)`, `sum(COLUMN where …)` and [percentages](#percentages). Conditions have `= <> < <= > >=`, `between`, `in`, `not`, `and` and `or`. Every part of a statement reads the budget as it was before that statement, and a total changes only when a statement sets it or a formula keeps it. Arithmetic is exact, and each result is rounded once, with a half going away from zero.

## Percentages

Where a percentage stands alone to the right of `+` or `-`, and what's to its left names a column, in a `sum` or not, it's a percentage of all that's to its left in that run of additions and subtractions. That holds in `set` and `keep`, in conditions, and after `--was`. The result is still rounded only once, when it's stored.

| You type | It's worth |
|-|-|
| `rate + 5%` | `rate * 105%` |
| `rate - 5%` or `rate + -5%` | `rate * 95%` |
| `rate * days - 2.5%` | `rate * days * 97.5%` |
| `rate + allowance + 10%` | `(rate + allowance) * 110%` |
| `rate + (allowance + 10%)` | `rate + allowance * 110%` |
| `rate + 10% + 25` | `rate * 110% + 25` |
| `rate + 10% + 10%` | `rate * 121%` |

Any other percentage is a plain number, so `5%` is 0.05. That covers `rate + 5% * days`, `5% + rate` and `rate * (1 + 20% + 2.5%)`. So is one in parentheses of its own: `fringe + (2%)` adds 0.02.

The rule's limit is that it needs a column on the left: `770 + 5%` names no column, and is 770.05. For 808.50, write `770 * 105%`. The rule also applies to a column of fractions, so with a fringe of 0.2, `rate * (1 + fringe + 2%)` is `rate * 1.224`. For `rate * 1.22`, write `rate * (1 + fringe + (2%))`.

## Standing formulas

A `keep` states a formula once, and its cells then follow every statement. This goes on from [the first example](#try-it):

    tmp/main apply tmp/film \
      "keep total = (rate + allowance) * days where line < 9000" \
      "keep total = 10% * sum(total where line < 9000) where line = 9001" \
      "set rate = rate + 50 where dept = 'Sound'"
    tmp/main what-if tmp/film 11 --dropped

The three statements are confirmed as 9, 10 and 11. The answer shows that the rise costs 3,630.00, which formulas 9 and 10 carried:

    Statement 11
      real:    set rate = rate + 50 where dept = 'Sound'  [2 lines]
      what if: it had never been made

    line  item           column      real   what if    change  carried by
    2901  Sound mixer    rate      900.00    850.00    -50.00  11
    2901  Sound mixer    total   33000.00  31350.00  -1650.00  11 9
    2902  Boom operator  rate      530.00    480.00    -50.00  11
    2902  Boom operator  total   19470.00  17820.00  -1650.00  11 9
    9001  Contingency    total   43012.22  42682.22   -330.00  11 9 10

    carrier  text
         11  set rate = rate + 50 where dept = 'Sound'
          9  keep total = (rate + allowance) * days where line < 9000
         10  keep total = 10% * sum(total where line < 9000) where line = 9001

    5 cells would be different today.
    Net change in rate: -100.00
    Net change in total: -3630.00
    Replayed 6 of 11 statements.

A `keep` is written like a `set` of one column of amounts. Its conditions, and those in its sums, may name only the line number and columns of text, and may contain no sum. A cell is *kept* while its line meets the condition. After every statement it equals its formula on the budget as it then is, and formulas may feed each other, whichever was made first. A line whose text changes may join or leave a formula or a sum, and one that leaves a formula holds its last figure.

`release 9` ends the formula that statement 9 made, and is refused unless that's standing. Its cells hold their figures, and can be set again. In the `lines` column, a `keep` shows how many lines it covered when it was made, and a `release` shows 0.

A statement is refused, with its batch, if after it:
- a cell that it set would be kept;
- two formulas would keep one cell;
- a formula would feed itself, directly or through others. One feeds another if it keeps any cell that the other reads, on a line that it covers or in a sum;
- a formula would divide by zero or overflow, on the up-to-date figures.

A question can drop any statement, or replace it with one of any kind. Those four refusals make a changed past impossible, but there a later `release` of something that isn't standing does nothing. A formula carries a difference under its own number, after the changed statement's. `--explain` gives it one row, with all the cells that it was replayed for.

`show` gives kept cells as figures, so an export has no formulas. To carry them into a budget made from one, apply the texts that `log --standing` lists. They get new numbers there.

    tmp/main show tmp/film --export > tmp/next.csv
    tmp/main init tmp/next tmp/next.csv
    tmp/main log tmp/film --standing | sed -E '1d; s/^ *[0-9]+ +[0-9]+ +//' | tmp/main apply tmp/next --file -

## Net changes and subtotals

An answer gives the net change in each column of amounts that differs. That leaves out the column's subtotals, and if any of those differ, it says how many:

    Net change in total: -300.00 (2 subtotals left out)

A cell is a *subtotal* if, after the last statement, in either past, it's kept by a formula whose value is nothing but a `sum` of that same column, or several such sums added together. Parentheses make no difference. Subtotals are still listed, with their carriers, and are in the count of cells and in `--csv`. If only subtotals differ, the net change is zero.

Every other cell counts, including a contingency of `10% * sum(…)`, a sum of another column, a sum stored by `set`, and a cell whose formula has been released in both pasts.

The rule's limit is that it goes by how a formula is written, and not by what the line is for. A total that's written any other way, such as `sum(…) - sum(…)`, is counted on top of the lines that it adds. A real cost that's kept as a bare sum is left out, even if it's written so in only one past. To have such a cost count, write it as `1 * sum(…)`:

    keep total = 1 * sum(total where dept = 'Sound') where line = 9001

## Pasted text

A statement is one line, though `apply` and `--was` ignore a line feed or a carriage return at either end. So that no update can be hidden, a comment is refused, with its batch, if it has a vertical tab, a form feed, U+0085, U+2028 or U+2029 with anything but space after it. A quoted text may have those.

`log`, confirmations and answers show a statement's tabs and direction marks (U+200E, U+200F and U+061C) as typed. Any other control character, including a line separator or a direction override, is shown as `�` (U+FFFD). So that a listed text can't quietly mean something else, `apply` and `--was` refuse a statement that has `�` anywhere but in its comment. The rule's limit is that a statement can't name a text that really has `�` in it, so select such lines by their numbers.

The tables of cells in `show` and in answers drop direction marks, so a text that's copied from one may not match.

## Speed

On 3,000 lines, 40 formulas and 600 statements, a change to one department is answered in about 0.1 s, and a change to every line in about 0.5 s. On 100,000 lines with no formulas and 1,025 statements, a change to one department in the first statement is answered in about 0.1 s, and a change to every line in about 1 s. Replaying both pasts in full takes about 4 s.

Two cases are much slower. On 100,000 lines, a very long `in` list can take minutes, and so can a question where updates move lines between hundreds of subtotals.

## Recovery

A budget's folder has a `log` of its statements, a `head` and the checkpoints. A damaged `log` needs a backup of both it and `head`. `repair` rebuilds the checkpoints, and also the head if the log has its seal.

### Damaged checkpoints

If a checkpoint is missing, damaged or unreadable, commands warn and use the log instead, until `repair` rebuilds it. `repair` never removes a folder. If any checkpoint can't be replaced, it rebuilds the rest, names that one and exits with 3.

### A lost head, and statements past the head

The `head` file says how much of the log is in the budget. If it's missing, damaged or older than the log, other commands refuse the budget until you run `repair`. `init` and each confirmed `apply` end the log with a *seal*, by which an older head is noticed, and from which `repair` rebuilds the head with exactly the confirmed statements. An `apply` that can't write its batch to the log leaves that seal in place.

The log can be left with no seal by a crash, by damage, or by a disk that fails once the batch is in the log, or again while it's being taken back. An earlier version also left none after `init` or a failed `apply`. The next confirmed `apply` adds one. Until then, the files can't show what was confirmed. If the head is missing or damaged, `repair` then changes nothing, exits with 3 and says that the head needs a backup. If the head is there and whole statements are past it:
- They stay out of the budget. `show`, `log`, `what-if`, `repair` and `apply` each warn once that they may have been confirmed, and say how many there are. A reader that runs beside an `apply` may warn too.
- The next `apply` that isn't refused saves their texts in the budget's folder as `set-aside-N`, with the lowest free N, and names that file before it drops them. If it can't, it drops and records nothing, and exits with 3.
- To have them back, give that file to `apply --file`. They then run on the budget as it is, after any newer statements, so check the number in any `release`.

That's the limit of what's promised: a confirmed update can be out of the budget until you apply it again. Only whole statements are found, so one that was itself cut or damaged, or that went with an older copy of `log` when `head` was lost or put back too, may be lost with no warning. No checksum covers what's past the head, so read the file before you apply it.

## Budgets from earlier versions

In earlier versions, `rate + 5%` added 0.05. A statement that one of them recorded keeps that meaning, in both pasts, and so does its formula for as long as it stands. So no figure in an older budget changes.

Wherever such a statement is shown or set aside, each percentage that would be read differently today is in parentheses, as in `rate * days - (50%)` and `fx + (-2.5%)`. So that text keeps its meaning if you give it to `apply` or `--was`. The rest of it is as it was typed, and the stored history doesn't change. To see what it would have done as a real rise, give it to `--was` without those parentheses.

Once this version has added to a log, an earlier one calls that log damaged.

## How it works

With each statement, the log keeps the lines that it selected, the lines that each condition ruled out, and its sums (src/store.stet). A question traces forward through those to find the cells that could differ (src/tracing.stet and src/impact.stet), and then backward to find the statements and checkpoints that supply their inputs (src/slice.stet). It replays that slice in memory for both pasts (src/replay.stet, whose `answer` is the place to start), and follows each difference as it goes (src/carriers.stet).

The log also keeps what each standing formula covered and added up after each statement (src/upkeep.stet). The trace allows for all that the changed past's formulas might cover (src/outlook.stet). A kept cell is replayed only after a statement that could alter it (src/demand.stet), with each past's formulas in their own order (src/footprint.stet and src/replay_formulas.stet). The top of src/rule.stet says how the types that describe a formula relate.

The rules for a statement's text are in src/wording.stet, and its grammar is in src/parser.stet. Each module's tests are beside it, and those in src/main.tests and src/scenes run whole commands. To check a change, run `stet prove --thorough` and then `stet test --thorough --scripts`.

## What's proved, and what's tested

The proofs compare the engine with a *full replay*, which runs every statement on every line from the opening budget (src/semantics.stet, src/keeping.stet and src/question.stet). A *fault* is a division by zero or an overflow. The proofs share three gaps:
- They start from statements that have been read, and end before anything is printed. Reading what you type and printing the answer are only tested.
- They assume that the log and the checkpoints hold what a full replay finds. It's proved that what `apply` and `repair` work out keeps that true. That the files read back the same is only tested.
- They don't rule out a crash.

These are proved of every question, by the claims on `answer` in src/replay.stet:
- The differences are exactly the cells that a full replay of both pasts leaves different, with formulas too. Each is listed once, with its value in both pasts and its line's label.
- A later `set` is skipped only if it has the same sums in both pasts, selects the same lines and stores the same values.
- A formula is skipped only if, from the changed statement on, each cell that it keeps is the same in both pasts, or was left as it was by the formulas of both.
- Nothing is skipped that supplies a figure which the replay needs, unless the log or a checkpoint has that figure.
- If there's an answer, the changed statement and every later one could have run, including those that were skipped, and each kept cell equals its formula after each of them.
- If the past is called impossible, the statement that's named is the first that couldn't have run. Any line and formula that are named are right too, except that for a loop those are only tested.
- A net change is the exact sum of its column's listed changes that aren't subtotals, and it counts all that it leaves out. The subtotals are exactly the cells that a subtotal's formula keeps today, in either past. Telling which formulas make subtotals is only tested.

These are proved of statements:
- A statement that's accepted leaves the budget as a full replay does, with each kept cell equal to its formula.
- Running a statement fails exactly when a condition or a value to be stored comes out as a fault, or one of the [four refusals](#standing-formulas) applies. It then changes no line. That a fault in one part of an expression reaches its result, unless `and` or `or` hides it, is only tested.
- Each operation on two numbers is exact, and any two can be compared. Arithmetic fails only by dividing by zero, or on a fraction with more than 18 digits above or below the line.
- Rounding gives the nearest value, with a half going away from zero, and fails only if that doesn't fit in a cell.
- An amount that's raised or lowered by a percentage is exactly that amount times 100% plus or minus the percentage, if it has a value at all. Telling which percentages raise or lower, and what's to their left, is only tested, as is when they overflow.
- `apply` and `--was` read a statement by the same rules. The log records which rules those were, and the statement is always read back by them.

These are proved of the files:
- `what-if`, `show` and `log` only read them.
- A batch is confirmed only after the log has been synced to the disk, and the head has then been saved.
- Recording a batch cuts nothing off the log that the head counts, and that head is read after other writers are locked out.
- `repair` only ever saves a head that it has read from the log's seal. Reading the seal is only tested.
- `apply` writes a new seal only after it has saved the head that the seal copies, and puts back the earlier seal only if it hasn't tried to save one.
- Statements that were found past the head are dropped only after their texts have been saved in a new file, and a message has gone to standard error. Finding them, and what the message says, are only tested.
- Saving a checkpoint removes what's in its place only after seeing that it isn't a folder.

These are only tested:
- The files read back as what was worked out. Drawn batches are read back against a model, and each byte of a small budget is damaged in turn. The log's statements are parsed again each time, so test/kept has budgets from earlier versions that must still read the same. One of them has added percentages, and one has statements that would now be refused.
- A listed or set-aside text means the same or is refused. That's tried on drawn statements with older percentages, and, for a listed one, with every control, format and space character.
- No update is hidden in a comment, with any kind of line break, and no option can be given twice.
- Statements and CSV are read correctly, the question and the checkpoints are passed to the engine, and the answer is printed with its texts. Thousands of drawn expressions with percentages must be read just as their longhand, `(A) * (100% + p%)`, is.
- The right formulas make subtotals, and each net change is printed, with how many it left out. Those lines are compared with the model's on thousands of drawn histories, and by test/formulas.py on a large budget.
- A `keep` contains only what it may, `apply` refuses to release what isn't standing, and a loop's refusal names the right formula and line. The `lines` column and `log --standing` are right.
- A refusal names the right one of the two faults, and arithmetic on fractions of more than 18 digits succeeds when its result fits.
- The lists of carriers are right. Thousands of drawn histories, with texts and mixed decimal places, are compared with an independent model (src/model.tests and src/formula_model.tests) for both differences and exact carriers. test/large.py and test/formulas.py compare the built program's differences with their own replays.
- Statements and formulas that could be skipped mostly are, and `--explain` gives them the right roles and cells.
- A file that was put back from an older backup is noticed, and `repair` rebuilds the right head or asks for a backup. That's tried after a batch that meets each size limit or a simulated fault, and with the log cut at each length.
- Whole statements past the head are counted and kept, with the log cut at each length, damaged at each byte, and under simulated faults.
- Unreadable checkpoints are passed over and repaired.
- `init` reads back what `--export` prints, on drawn budgets with awkward texts and the largest amounts.
- A batch is whole or absent after a kill, a power cut or a failing disk, and commands can run at the same time.

As it runs, the program checks for overflow, checks the checksum of each budget file that it reads, and checks that no formula's condition reads a kept column. `--verify` also checks the differences, by a replay that uses no checkpoint and none of the log's selections or sums. It reads statements as the engine does, so it can't catch one that was misread.
