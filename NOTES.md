# Notes

## Rules that must always hold
1. The differences that I'm shown are those of a full replay, to the cent, and none is missing, with standing formulas too.
2. An update is skipped only when the change can't affect it and it supplies nothing that's needed.
3. Asking a question never alters my real budget or its history.
4. Each difference names the updates that carried it, starting with the one that I changed.
5. No update is lost, whatever fails. A batch is recorded whole or not at all, and if `apply` exits with 0, it has recorded every update that I gave it. A confirmed update stays in the budget, unless an older head is put back and no seal shows it. Even then, no whole statement leaves my log unless I'm told and a copy is kept. README.md gives the limit of that.
6. A damaged file is reported, and never gives me a wrong figure. A head that `repair` rebuilds has exactly the confirmed statements, with the limit that README.md gives. While a budget's log is there, no command says that there's no budget.
7. Whatever `show --export` prints, `init` reads back with the same columns, kinds, lines, texts and figures.
8. A budget that an earlier version wrote still opens, and gives the same answers, except that its net changes leave out subtotals. Its statements and standing formulas keep the meaning that they were recorded with, in both pasts, even those that would be refused if they were typed now.
9. A kept cell is never stale: it equals its formula after every statement, in the real past and in any changed one.
10. A net change is the sum, to the cent, of its column's listed changes that aren't subtotals, and it says so whenever it leaves one out.
11. In a statement that I type, where A names a column, `A + p%` is worth exactly `(A) * (100% + p%)`, and `A - p%` exactly `(A) * (100% - p%)`.
12. A text never quietly changes its meaning. What I type means the same after `--was` as in `apply`, and a statement's listed text, given to either, means what that statement meant or is refused.

## Other rules

### Budgets
- In the CSV, a blank amount is 0, cells are trimmed, and a space in a heading becomes `_`. A column that mixes numbers and text is refused unless it's headed `:text`, and so is an amount whose extra decimal places aren't all zero.
- Lines are kept in the order of their numbers.
- For quoting in `show --export`, a line break is a line feed or a carriage return. Only the texts that would be printed can refuse an export, and the first is that of the lowest line, and then the leftmost column.

### Statements
- Texts are compared exactly, with their case. Keywords ignore case as column names do, by Unicode's rules and not one language's, so `İ` is kept as `i` with a combining dot.
- The line number is a column like any other, so `line + 5%` is 105% of it.
- A side that settles `and` or `or` hides a division by zero or an overflow in the other, whichever is written first.
- A statement's sums are worked out first, so one that fails stops it even if it selects no line. Likewise, a formula's condition or sum that fails refuses the statement even if the formula covers no line.
- An update that selects no line is still recorded, and its confirmation shows 0 lines.
- A cell holds about 18 digits. A step of arithmetic is a fraction, with about 38 digits above the line and below: in lowest terms for a product, and over the lowest common denominator for a sum. Anything larger refuses the statement. Any two numbers can be compared.
- To fit the stack, a statement may nest about 100 parentheses and chain about 1,000 operators. An `in` list can be any length.
- `apply --help` prints the help, records nothing and exits with 0, whatever else it's given.

### Questions
- In a changed past, later updates are run as they were written. Their conditions may select other lines, and their sums may have other totals.
- If an update couldn't have run in the changed past, as when it would divide by zero, that update and its line are reported in place of any differences.
- A batch that was refused isn't logged, so it's no part of any changed past, even one in which it could have run.
- If a question's replacement is a `release` of something that isn't standing there, that past is impossible.
- A `keep` that replaces statement N makes formula N, which a later `release N` ends.
- A difference is labeled by its line's first column of text, as that really is today.
- In `--explain`, a formula is `affected` if the change could reach any cell that it was replayed for. A `release` is `skipped` unless it's the changed statement. A line counts as within reach of a formula that stands only in the changed past once a statement writes a text there that the formula tests.

### Carriers
- A statement carries a difference if it sets the cell in either past and leaves it different. The cell also inherits the carriers of the differing cells and sums that its value in the changed past came from: those that its expression reads, or the cell itself if it's left alone there. If only one past selects the line, it also inherits from what's read by the conditions that are false in the other.
- A sum whose total differs inherits in the same way from each line that adds a different amount. A cell or a total that's the same in both pasts, because a difference was overwritten or canceled out, passes on no carriers.
- After every statement, each standing formula carries differences as a `set` of the cells that it keeps. If one formula keeps a cell in the real past and another keeps it in the changed one, both carry it. A formula that stands in only one past inherits nothing from its own conditions.
- The table of carriers under an answer lists the changed statement first.

### Files
- If `apply` is stopped between setting statements aside and dropping them, the next one saves them again, in another file.
- If the disk fails while a batch is being written or synced, `apply` takes back its own unconfirmed records, and doesn't set them aside.
- An `init` that's stopped after it has saved the log leaves a budget whose head is missing. `repair` finishes it, and so does the same `init`.
- Saving a checkpoint replaces a link, a pipe or an unreadable file that has its name. If `apply` finds something there that it can't replace, such as a folder, it warns and still records the batch.
