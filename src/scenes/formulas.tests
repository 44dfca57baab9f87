// Standing formulas: `keep` and `release`, in the real past and in a changed one.
import server/scenarios { run_command }
import ../report { texts_in }
import ./helpers {
  Sample, as_file, failure, output_of, top_sheet, top_sheet_at_each_interval, with_budget,
}

test "kept cells are shown as figures, and follow a later batch" with scenarios {
  with_budget(top_sheet_at_each_interval(), () => {
    expect output_of("show film --csv") == """
      line,item,dept,rate,days,total
      2101,Operator,Camera,808.50,31.00,25063.50
      2102,Focus puller,Camera,572.78,31.00,17756.18
      2103,Video assist,Camera,400.00,11.00,4400.00
      2199,Camera total,Sum,0.00,0.00,47219.68
      2901,Mixer,Sound,850.00,20.00,17000.00
      9001,Contingency,Sum,0.00,0.00,6243.84

      """
    expect output_of("show film --export --after 3").lines()[6]
      == "9001,Contingency,Sum,0.00,0.00,6046.50"

    _ = output_of(`apply film "set dept = 'Camera' where line = 2901"`)
    expect output_of("show film --csv").lines()[4] == "2199,Camera total,Sum,0.00,0.00,64219.68"
  })
}

test "a conflict with a formula refuses its batch, and names the formula and a line"
    with scenarios {
  with_budget(top_sheet_at_each_interval(), () => {
    before = output_of("log film")
    for (source, reason) in [
      ("set total = 5000 where line = 2901", "it sets a cell that formula 3 keeps on line 2901"),
      (
        "keep total = 1 where line > 2200",
        "formula 3 and formula 9 would keep the same cell on line 2901",
      ),
      ("keep rate = total where line = 2102", "formula 9 would feed itself on line 2102"),
      ("keep rate = 1 / days where line = 9001", "in formula 9, it divides by zero on line 9001"),
      ("set days = 9000000000000000", "in formula 3, a number is too large on line 2101"),
      ("release 1", "formula 1 isn't standing"),
    ] {
      expect run_command(`apply film "release 2" ` + "'{source}'")
        == failure(1, "nothing was recorded: {reason}: {source}")
    }

    expect output_of("log film") == before
  })
}

test "the formulas that still stand are listed, and can be carried into an export" with scenarios {
  with_budget(top_sheet_at_each_interval(), () => {
    standing = output_of("log film --standing")
    expect standing == """
      statement  lines  text
              2      1  keep total = sum(total where dept = 'Camera') where line = 2199
              3      4  keep total = rate * days where dept <> 'Sum'

      """

    scenarios.write_file("again.csv", output_of("show film --export"))
    _ = output_of("init again again.csv")
    expect output_of("log again --standing") == "statement  lines  text\n"
    _ = output_of("apply again --file -", as_file(texts_in(standing)))
    for folder in ["film", "again"] { _ = output_of("apply {folder} 'set rate = rate + 50'") }
    expect output_of("show again") == output_of("show film")
  })
}

// ## Questions

test "formulas carry differences, even if they're older than the changed statement" with scenarios {
  with_budget(top_sheet_at_each_interval(), () => {
    expect output_of("what-if film 4 --dropped --csv --verify") == """
      line,item,column,real,what if,change,carried by
      "2101","Operator","rate","808.50","770.00","-38.50","4"
      "2101","Operator","total","25063.50","23870.00","-1193.50","4 3"
      "2102","Focus puller","rate","572.78","545.50","-27.28","4"
      "2102","Focus puller","total","17756.18","16910.50","-845.68","4 3"
      "2199","Camera total","total","47219.68","45180.50","-2039.18","4 2 3"
      "9001","Contingency","total","6243.84","6046.50","-197.34","4 1 3"

      """
    expect output_of("what-if film 6 --dropped --csv --verify") == """
      line,item,column,real,what if,change,carried by
      "9001","Contingency","total","6243.84","6421.97","+178.13","6 1"

      """
  })
}

test "a formula is explained in one row, and counted once" with scenarios {
  with_budget(Sample { ..top_sheet, interval: 50 }, () => {
    _ = output_of(`apply film "keep rate = 5 where line = 9001" "set days = 2 where line = 2103"`)
    expect output_of("what-if film 7 --dropped --explain").ends_with("""
      carrier  text
            7  set days = days + 1 where dept = 'Camera'
            2  keep total = sum(total where dept = 'Camera') where line = 2199
            3  keep total = rate * days where dept <> 'Sum'

      5 cells would be different today.
      Net change in days: -2.00
      Net change in total: -1381.28 (1 subtotal left out)
      Replayed 4 of 9 statements.

      statement  role      replayed for
              1  skipped
              2  affected  total 2199
              3  affected  total 2101-2103
              4  supplier  rate 2101-2102
              5  skipped
              6  skipped
              7  changed   days 2101-2103
              8  skipped
              9  skipped

      """)

    unreleased = output_of("what-if film 6 --dropped --explain")
    expect unreleased.contains(
      "1  affected  total 9001\n        2  skipped\n        3  supplier  total 2101-2103, 2901\n"
    )
    expect output_of("what-if film 2 --dropped").ends_with("Replayed 1 of 9 statements.\n")
  })
}

test "any statement can be replaced by one of any kind" with scenarios {
  with_budget(top_sheet_at_each_interval(), () => {
    // Statement 6 has nothing to release once the contingency is a plain `set`.
    as_set = output_of(`what-if film 1 --verify --was "set total = 6000 where line = 9001"`)
    expect as_set.contains("9001  Contingency  total   6243.84  6000.00  -243.84  1\n")

    as_keep = output_of(`what-if film 6 --verify --was "keep days = 25 where dept = 'Sound'"`)
    expect as_keep.contains("real:    release 1  [0 lines]\n")
      and as_keep.contains("'Sound'  [1 line]\n")
    expect as_keep.contains("9001  Contingency  total    6243.84   6846.97   +603.13  6 1 3\n")

    as_release = output_of(`what-if film 3 --verify --was "release 2"`)
    expect as_release.contains("'Sum'  [4 lines]\n  what if: release 2  [0 lines]\n")
    expect as_release.contains("2199  Camera total  total   47219.68     0.00  -47219.68  3 2\n")
  })
}

test "a conflict with a formula makes a past impossible" with scenarios {
  with_budget(top_sheet_at_each_interval(), () => {
    for (number, source, refused, reason) in [
      (
        2,
        "keep total = sum(total where line between 2100 and 2199) where line = 2199",
        2,
        "formula 2 would feed itself on line 2199",
      ),
      (
        2,
        "keep total = 1 where line = 2901",
        3,
        "formula 2 and formula 3 would keep the same cell on line 2901",
      ),
      (2, "keep rate = 1 where line = 2102", 4, "it sets a cell that formula 2 keeps on line 2102"),
      (
        6,
        "keep rate = 1 / (days - 11) where line = 2103",
        7,
        "in formula 6, it divides by zero on line 2103",
      ),
      (
        2,
        "keep days = 1 where 1 / (line - 2901) > 0",
        2,
        "in formula 2, it divides by zero on line 2901",
      ),
      (2, "release 3", 2, "formula 3 isn't standing"),
    ] {
      expect run_command("what-if film {number} --was '{source}'")
        == failure(1, "in that past, statement {refused} couldn't have run: {reason}")
    }
  })
}
