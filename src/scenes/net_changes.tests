// The net change under an answer, and the subtotals that it leaves out.
import server/scenarios
import ./helpers { Sample, new_budget, output_of, with_budget }

const subtotals = Sample {
  ..new_budget,
  log: """
    statement  lines  text
            1      2  keep total = rate * days where dept <> 'Sum'
            2      1  keep total = sum(total where dept = 'Camera') where line = 2199
            3      1  keep total = 10% * sum(total where dept <> 'Sum') where line = 9001
            4      1  keep total = (sum(total where dept <> 'Sum') + sum(total where line = 9001)) where line = 9999
            5      1  set rate = rate + 10 where line = 2101
            6      1  set dept = 'Camera' where line = 2103
    """,
}

test "a saving is counted once, however many totals it's in" with scenarios {
  with_budget(new_budget, () => {
    statements = """
      keep total = rate * days where dept <> 'Sum'
      keep total = sum(total where dept = 'Camera') where line = 2199
      keep total = sum(total where dept <> 'Sum') where line = 9999
      set rate = rate + 10 where line = 2101
      """
    _ = output_of("apply film --file -", statements)
    expect output_of("what-if film 4 --dropped").lines().last_items(4) == [
      "4 cells would be different today.",
      "Net change in rate: -10.00",
      "Net change in total: -300.00 (2 subtotals left out)",
      "Replayed 4 of 4 statements.",
    ]
  })
}

test "subtotals are listed but left out of the net change, and a contingency counts"
    with scenarios {
  with_budget(subtotals, () => {
    expect output_of("what-if film 5 --dropped") == """
      Statement 5
        real:    set rate = rate + 10 where line = 2101  [1 line]
        what if: it had never been made

      line  item          column      real   what if   change  carried by
      2101  Operator      rate      780.00    770.00   -10.00  5
      2101  Operator      total   23400.00  23100.00  -300.00  5 1
      2199  Camera total  total   27400.00  27100.00  -300.00  5 1 2
      9001  Contingency   total    2740.00   2710.00   -30.00  5 1 3
      9999  Grand total   total   30140.00  29810.00  -330.00  5 1 3 4

      carrier  text
            5  set rate = rate + 10 where line = 2101
            1  keep total = rate * days where dept <> 'Sum'
            2  keep total = sum(total where dept = 'Camera') where line = 2199
            3  keep total = 10% * sum(total where dept <> 'Sum') where line = 9001
            4  keep total = (sum(total where dept <> 'Sum') + sum(total where line = 9001)) where line = 9999

      5 cells would be different today.
      Net change in rate: -10.00
      Net change in total: -330.00 (2 subtotals left out)
      Replayed 5 of 6 statements.

      """
  })
}

test "if only subtotals differ, the net change is zero" with scenarios {
  with_budget(subtotals, () => {
    expect output_of("what-if film 6 --dropped") == """
      Statement 6
        real:    set dept = 'Camera' where line = 2103  [1 line]
        what if: it had never been made

      line  item          column      real   what if    change  carried by
      2103  Video assist  dept      Camera     Sound            6
      2199  Camera total  total   27400.00  23400.00  -4000.00  6 2

      carrier  text
            6  set dept = 'Camera' where line = 2103
            2  keep total = sum(total where dept = 'Camera') where line = 2199

      2 cells would be different today.
      Net change in total: 0.00 (1 subtotal left out)
      Replayed 5 of 6 statements.

      """
  })
}

test "a subtotal of either past is left out" with scenarios {
  with_budget(subtotals, () => {
    expect output_of("what-if film 2 --dropped") == """
      Statement 2
        real:    keep total = sum(total where dept = 'Camera') where line = 2199  [1 line]
        what if: it had never been made

      line  item          column      real  what if     change  carried by
      2199  Camera total  total   27400.00     0.00  -27400.00  2

      carrier  text
            2  keep total = sum(total where dept = 'Camera') where line = 2199

      1 cell would be different today.
      Net change in total: 0.00 (1 subtotal left out)
      Replayed 1 of 6 statements.

      """

    expect output_of(`apply film "release 2" "set days = days + 1 where line = 2101"`) == """
      statement  lines  text
              7      0  release 2
              8      1  set days = days + 1 where line = 2101

      """
    expect output_of("what-if film 7 --dropped") == """
      Statement 7
        real:    release 2  [0 lines]
        what if: it had never been made

      line  item          column      real   what if   change  carried by
      2199  Camera total  total   27400.00  28180.00  +780.00  7 2

      carrier  text
            7  release 2
            2  keep total = sum(total where dept = 'Camera') where line = 2199

      1 cell would be different today.
      Net change in total: 0.00 (1 subtotal left out)
      Replayed 5 of 8 statements.

      """
  })
}

test "a real cost that equals a sum counts" with scenarios {
  with_budget(subtotals, () => {
    cost = "keep total = 1 * sum(total where line = 2103) where line = 9001"
    expect output_of("what-if film 3 --was '{cost}'") == """
      Statement 3
        real:    keep total = 10% * sum(total where dept <> 'Sum') where line = 9001  [1 line]
        what if: keep total = 1 * sum(total where line = 2103) where line = 9001  [1 line]

      line  item         column      real   what if    change  carried by
      9001  Contingency  total    2740.00   4000.00  +1260.00  3
      9999  Grand total  total   30140.00  31400.00  +1260.00  3 4

      carrier  text
            3  keep total = 10% * sum(total where dept <> 'Sum') where line = 9001
            4  keep total = (sum(total where dept <> 'Sum') + sum(total where line = 9001)) where line = 9999

      2 cells would be different today.
      Net change in total: +1260.00 (1 subtotal left out)
      Replayed 3 of 6 statements.

      """
  })
}

test "a sum counts once it's released in both pasts, or if it's stored by set" with scenarios {
  with_budget(subtotals, () => {
    for source in ["release 2", "set total = sum(total where line < 2199) where line = 2199"] {
      _ = output_of("apply film '{source}'")
      expect output_of("what-if film 5 --dropped")
        .contains("Net change in total: -630.00 (1 subtotal left out)\n")
    }
  })
}
