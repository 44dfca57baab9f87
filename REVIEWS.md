# Reviews

## 2027-01-08, of b92ba5d

### What was tried
- 56,000 questions on 2,000 drawn histories, against a new model of the rules in README.md and NOTES.md. They mixed `set`, `keep`, `release`, sums, percentages, texts, decimal places and checkpoint intervals. Every difference, carrier, net change, refusal and impossible past agreed.
- Odd CSV and statements, the largest amounts, deep nesting, and piping `show` and `log` back into the program.
- Files that were cut, missing, linked or swapped for other copies, one budget inside another, a failed write, 200 runs of `apply` with a kill at a random moment, and 120 commands at once. None gave a wrong figure, apart from the last gap below.
- Up to 100,000 lines, and up to 3,000 formulas. With 300 subtotals on 3,000 lines and 900 statements, a question takes under 1 s. With a formula for each of those lines and 3,601 statements, it takes 37 s, and `log` takes 8 s.

### Bugs, worst first

**1. `log` alters a statement's text, so carrying formulas into a new budget can change its figures with no warning.** Here a department ends in U+200E, an invisible direction mark that comes with pasted text and is common in Hebrew and Arabic.

    printf 'line,dept,rate,total\n1,Camera\342\200\216,100,0\n2,Sound,50,0\n9,Total,0,0\n' > tmp/marked.csv
    tmp/main init tmp/marked tmp/marked.csv
    printf "keep total = sum(rate where dept in ('Camera\342\200\216', 'Sound')) where line = 9\n" | tmp/main apply tmp/marked --file -
    tmp/main show tmp/marked --export > tmp/next.csv
    tmp/main init tmp/next tmp/next.csv
    tmp/main log tmp/marked --standing | sed -E '1d; s/^ *[0-9]+ +[0-9]+ +//' | tmp/main apply tmp/next --file -
    tmp/main show tmp/next

- Right: line 9's total is 150.00, as in the first budget. These are README.md's own steps for carrying formulas over, and the ticket on percentages says that `log` shows a statement as it was typed.
- Seen: it's 50.00. The mark is in the export but not in the listed formula. Every command exits with 0, and the two confirmations are identical. Giving statement 1's listed text to `--was` likewise shows a change of -100.00, where there should be none.
- A tab is listed as `�`. In a quoted text, as in `dept = 'Grip<tab>Light'`, the carried formula is accepted and covers 0 lines in place of 1. A tab before `where` is accepted when it's typed, but gets the carried batch refused.

**2. `repair` can't rebuild the head of a new budget, or of one whose last `apply` failed to write.**

    tmp/main init tmp/new example/budget.csv
    rm tmp/new/head
    tmp/main repair tmp/new

- Right: the head is rebuilt. README.md says that `repair` "rebuilds a `head` file that's missing, damaged or older than the log", and asks for a backup only if the log is damaged. This log is whole.
- Seen: it exits with 3 and "there's no budget in that folder". With a damaged head, it says "the file called head is damaged", and `init` refuses the folder too.
- It's worse with a history. Apply example/updates.txt, make one more `apply` fail (a statement with a 3,000-byte comment, under bash's `trap '' XFSZ; ulimit -f 2`), and then remove `head`. All eight confirmed statements are still in the log, but `repair` says that there's no budget, and no command gets them back.

**3. A long `in` list takes minutes on a large budget, and later commands pay for it again.**

    (echo line,days; seq -f '%g,1' 100000) > tmp/long.csv
    tmp/main init tmp/long tmp/long.csv
    echo "set days = 2 where line in ($(seq -s, 5 5 100000))" | tmp/main apply tmp/long --file -
    tmp/main show tmp/long

- Right: a second or so. NOTES.md says that an `in` list can be any length, and README.md replays 1,025 statements twice on this many lines in 4 s.
- Seen: `apply` takes 101 s, and `show` another 101 s. With a list of 10,000 they take about 50 s each, and so does a later `apply` that sets one cell.

### For the owner to decide
README.md or NOTES.md allows each of these. Each was tried, and none gives a warning.
- **An older percentage changes its meaning when it's carried over.** README.md's steps, run on test/kept/percentages, take line 10's total from 23888.10 to 11944.30. Nothing in `log` shows which statements to check. This is the open question in NOTES.md.
- **A percentage near a column of fractions.** With a rate of 1000 and a fringe of 0.2, `rate * (1 + fringe + 2%)` is 1224.00, not the 1220.00 that two more points would give, and `fringe + 2%` is 0.2040. The other way round, `770 + 5%` is still 770.05.
- **A net change goes by how a total is written.** With a total kept as `sum(…) - sum(…)`, a saving of 3300.00 is given as -6600.00. Imagining a cost as a bare `sum` turned a change of -244252.24 into "0.00 (1 subtotal left out)".
- **A confirmed update can vanish.** Put back an older `head` and cut 25 bytes off the log, or put back both older files. The last update is then gone. In the second case `repair` finds nothing wrong, even with that update's checkpoint still in the folder.

## 2027-01-08, of e215c2b

The code hasn't changed since the review above, so its three bugs and four gaps still stand. This one looked elsewhere, and found no wrong figure, no crash and no confirmed update lost.

### What was tried
- 26,000 questions with `--verify --explain`, on 2,200 drawn histories of up to 200 lines, with faults, very large amounts and missing checkpoints. More than half of the budgets were written by builds of five earlier commits, from e53f96f to 6b413a1. Today's program gave the same `show`, `log` and answers as those builds, leaving aside net changes where there were formulas. No carrier was ever called `skipped` or a `supplier`.
- A write that fails at each byte of a batch and of its seal. The log replaced, the folder moved, and a link to the folder switched, each during an `apply`. Signals while it reads statements, closed or full outputs, and a pipe or a link in place of a budget's file.
- Odd folder names, repeated and reordered options, the largest line numbers and checkpoint interval, columns named `keep` or `sum`, and CSV as spreadsheets write it.
- Other shapes of budget: 30,000 statements, 400 columns, a running balance of 500 formulas in either order, 300 subtotals on 100,000 lines, and lines that move between subtotals. Only the last was too slow.

### Bugs, worst first

**1. If updates move lines between subtotals by their figures, a question takes minutes, and far longer than replaying everything.** Here one update in ten changes the department of the lines that have a certain rate.

    (echo line,dept,rate,days,total; seq 100000 | awk '{print $1 ",D" $1%300 "," 100+$1%800 ",1,0"}') > tmp/moves.csv
    { echo "set rate = rate + 5%"
      echo "keep total = rate * days where line > 300"
      for d in $(seq 0 299); do echo "keep total = sum(total where dept = 'D$d' and line > 300) where line = $((d + 1))"; done
      for i in $(seq 0 599); do
        if ((i % 10)); then echo "set days = days + 1 where dept = 'D$((i % 300))'"
        else echo "set dept = 'D$((i % 300))' where rate = $((105 + i))"; fi
      done
    } > tmp/moves.txt
    tmp/main init tmp/moves tmp/moves.csv
    tmp/main apply tmp/moves --file tmp/moves.txt
    tmp/main what-if tmp/moves 1 --dropped

- Right: seconds, and no more than a full replay, since SPEC.md's point is to replay less. `apply` runs and saves the whole of each past in about 15 s. With none of the moves, this question takes 6 s and 0.4 GB.
- Seen: 127 s on an idle machine, and 2.6 GB. With 100 subtotals it takes about 70 s, where each past takes 7 s. The gap is there at 3,000 lines too: with 40 subtotals and 1,000 moves it's 10 s, where `apply` takes 0.7 s.
- A change to one line pays much of it. `--was "set rate = rate + 5% where line <> 500"` takes 16 s and 2.6 GB to list 3 cells. Just one move in the history, `set dept = 'D0' where rate > 940`, is enough for that.

**2. A comment swallows the next statement if the line break between them is an unusual one.** A soft line break in text that's pasted from a word processor can be U+2028 or a vertical tab.

    tmp/main init tmp/soft example/budget.csv
    printf '# Union rise\342\200\250set rate = rate + 5%%\nset days = 1  # one day\vset allowance = 2\n' | tmp/main apply tmp/soft --file -
    tmp/main show tmp/soft

- Right: all three updates are recorded, or the batch is refused. README.md says "all or none". The batch is refused if that break is a lone carriage return, or if there's no comment before it.
- Seen: it exits with 0, and only the days change. The rise is mentioned nowhere. The allowance appears in the confirmation, as `set days = 1  # one day�set allowance = 2`, but isn't set. A form feed, U+0085 and U+2029 hide a statement after a trailing comment too.

### For the owner to decide
Each was tried, and none gives a warning.
- **A second `--file` replaces the first.** `apply FOLDER --file rates.txt --file days.txt` records only days.txt and exits with 0, even if rates.txt doesn't exist. A second `--was` does likewise. Many commands work so, but this one refuses statements beside `--file`.
- **A point between thousands is read as a decimal point.** Rates of `1.500` and `2.400` in the CSV open as 1.50 and 2.40. NOTES.md says that an amount with too many decimal places is refused, but that holds only if an extra digit isn't zero.
