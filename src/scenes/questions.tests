// What `what-if` answers, where no formula stands.
import server/scenarios { run_command }
import ./helpers { failure, film, larger_rise, output_of, with_budget }

test "a question gets each difference with its carriers, and what was replayed" with scenarios {
  with_budget(film, () => {
    expect output_of("{larger_rise} --explain") == """
      Statement 1
        real:    set rate = rate * 110% where line = 10  [1 line]
        what if: set rate = rate * 120% where line = 10  [1 line]

      line  item         column     real  what if   change  carried by
        10  Operator     rate     550.00   600.00   +50.00  1
        10  Operator     total   6050.00  6600.00  +550.00  1 4
        90  Contingency  total    765.00   820.00   +55.00  1 4 5

      carrier  text
            1  set rate = rate * 110% where line = 10
            4  set total = rate * days
            5  set total = 10% * sum(total) where line = 90

      3 cells would be different today.
      Net change in rate: +50.00
      Net change in total: +605.00
      Replayed 3 of 5 statements.

      statement  role      replayed for
              1  changed   rate 10
              2  skipped
              3  skipped
              4  affected  total 10
              5  affected  total 90

      """
  })
}

test "a statement can be dropped, or can set a text that the budget has never had" with scenarios {
  with_budget(film, () => {
    // The writer quotes a row that has a sign in it, so that a spreadsheet can't run a cell.
    expect output_of("what-if film 3 --dropped --csv") == """
      line,item,column,real,what if,change,carried by
      "20","Grip","rate","320.00","300.00","-20.00","3"
      "20","Grip","total","1600.00","1500.00","-100.00","3 4"
      "90","Contingency","total","765.00","755.00","-10.00","3 4 5"

      """
    renamed = output_of(`what-if film 3 --csv --was "set rate = 320, item = 'Key' where line = 20"`)
    expect renamed.lines()[1..] == ["20,Grip,item,Grip,Key,,3"]
    expect output_of("what-if film 2 --dropped --explain").contains("2  changed   days 10-20\n")
  })
}

test "an answer can be checked against a full replay" with scenarios {
  with_budget(film, () => {
    expect output_of("{larger_rise} --verify")
      == output_of(larger_rise) + "A full replay gives the same differences.\n"
  })
}

test "a question that has no answer says why" with scenarios {
  with_budget(film, () => {
    _ = output_of(`apply film "set rate = total / days where line < 90"`)
    expect run_command(`what-if film 2 --was "set days = days - 4"`)
      == failure(1, "in that past, statement 6 couldn't have run: it divides by zero on line 20")
    expect run_command("what-if film 0 --dropped")
      == failure(1, "there's no statement 0, as the log has 6")
    expect run_command("what-if film 7 --dropped")
      == failure(1, "there's no statement 7, as the log has 6")
    expect run_command("what-if film 1 --was x")
      == failure(1, "expected set, keep or release, at character 1: x")
    expect run_command("what-if film 1").exit_code == 2
  })
}

test "a changed past that overflows has no answer, even if the cell is overwritten" with scenarios {
  with_budget(film, () => {
    _ = output_of(`apply film "set total = rate * rate * rate" "set total = 0"`)
    expect run_command(`what-if film 1 --was "set rate = 1000000 where line = 10"`)
      == failure(1, "in that past, statement 6 couldn't have run: a number is too large on line 10")
  })
}

test "a budget with no text has no labels, and scattered lines are listed apart" with scenarios {
  with_budget(film, () => {
    scenarios.write_file("bare.csv", "line,rate\n1,5\n2,5\n3,5\n4,5")
    _ = output_of("init bare bare.csv")
    _ = output_of(`apply bare "set rate = 4 where line <> 3"`)
    answer = output_of("what-if bare 1 --dropped --explain")
    expect answer.contains("line  label  column  real  what if  change  carried by\n")
    expect answer.contains("   4         rate    4.00     5.00   +1.00  1\n")
    expect answer.contains("1  changed  rate 1-2, 4\n")
  })
}

test "a question leaves every file as it was" with scenarios {
  with_budget(film, () => {
    names = ["film/head", "film/log", "film/checkpoint-2", "film/checkpoint-4"]
    before = names.map(name => scenarios.read_file_bytes(name))
    _ = output_of(larger_rise)
    expect not before.has(none) and names.map(name => scenarios.read_file_bytes(name)) == before
  })
}
