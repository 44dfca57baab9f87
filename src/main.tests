// These tests run the real main on a simulated machine.
import shlex
import server/scenarios { run_command }
import ./report { texts_in }
import ./scenes/helpers { Sample, as_file, failure, film, larger_rise, output_of, with_budget }

// Runs the scene on a simulated machine that has the real main, and these files.
pub fn play(files: [(Str, [u8])], scene: fn()) {
  scenarios.run(main, autostart: false, files: files, scene)
}

test "a week's updates are applied from a file, shown and questioned" with scenarios {
  budget = """
    line,item,dept,rate,days,fringe:4,total
    10,Operator,Camera,500,10,0.2,0
    20,Mileage,Camera,1.500,4,0.2,0
    30,Mixer,Sound,400,5,0.2,0
    """
  week = """
    # Week one
    set rate = rate + 10% where line = 10

      set days = days + 1 where dept = 'Sound'
    set total = rate * days * (1 + fringe + 2%)
    set rate = total / days where line = 20
    """
  play([("b.csv", budget), ("u.txt", week)], () => {
    expect output_of("init film b.csv --checkpoint-every 2")
      == "Created a budget of 3 lines: item (text), dept (text), rate, days, fringe, total\n"
    expect output_of("apply film --file u.txt") == """
      statement  lines  text
              1      1  set rate = rate + 10% where line = 10
              2      1  set days = days + 1 where dept = 'Sound'
              3      3  set total = rate * days * (1 + fringe + 2%)
              4      1  set rate = total / days where line = 20

      """

    // The mileage opened as 1.50, and each total is 1.224 times its rate and days.
    expect output_of("show film --after 3") == """
      line  item      dept      rate   days  fringe    total
        10  Operator  Camera  550.00  10.00  0.2000  6732.00
        20  Mileage   Camera    1.50   4.00  0.2000     7.34
        30  Mixer     Sound   400.00   6.00  0.2000  2937.60

      """
    expect output_of("what-if film 1 --dropped --explain") == """
      Statement 1
        real:    set rate = rate + 10% where line = 10  [1 line]
        what if: it had never been made

      line  item      column     real  what if   change  carried by
        10  Operator  rate     550.00   500.00   -50.00  1
        10  Operator  total   6732.00  6120.00  -612.00  1 3

      carrier  text
            1  set rate = rate + 10% where line = 10
            3  set total = rate * days * (1 + fringe + 2%)

      2 cells would be different today.
      Net change in rate: -50.00
      Net change in total: -612.00
      Replayed 2 of 4 statements.

      statement  role      replayed for
              1  changed   rate 10
              2  skipped
              3  affected  total 10
              4  skipped

      """

    expect run_command(`what-if film 2 --was "set days = 0 where line = 20"`)
      == failure(1, "in that past, statement 4 couldn't have run: it divides by zero on line 20")
    expect run_command(`apply film "set days = 1" --file u.txt`)
      == failure(1, "give statements or --file, but not both")

    garbled = "set days = 2 where dept = 'Sou\u{fffd}nd'"
    reason = "\u{fffd} stands for a character that couldn't be shown, at character 31"
    expect run_command("apply film 'set days = 1' \"{garbled}\"")
      == failure(1, "nothing was recorded: {reason}: {garbled}")
    expect run_command("show film --after 5")
      == failure(1, "there's no statement 5, as the log has 4")
  })
}

test "the budget is shown as it is, or as it was" with scenarios {
  with_budget(film, () => {
    expect output_of("show film") == """
      line  item           rate   days    total
        10  Operator     550.00  11.00  6050.00
        20  Grip         320.00   5.00  1600.00
        90  Contingency    0.00   0.00   765.00

      """
    expect output_of("show film --after 1 --csv").lines()[1] == "10,Operator,550.00,10.00,0.00"
    expect run_command("show film --after 6")
      == failure(1, "there's no statement 6, as the log has 5")
  })
}

test "a statement is confirmed with its number, and logged" with scenarios {
  with_budget(film, () => {
    expect output_of(`apply film "set days = 2"`)
      == "statement  lines  text\n        6      3  set days = 2\n"
    expect output_of("log film").lines()[6] == "        6      3  set days = 2"
  })
}

test "one bad statement refuses its whole batch" with scenarios {
  with_budget(film, () => {
    before = output_of("log film")
    expect run_command(`apply film "set rate = 1" "set rate = 1 / days"`)
      == failure(1, "nothing was recorded: it divides by zero on line 90: set rate = 1 / days")
    expect run_command(`apply film "set rate = 1" "set fee = 1"`) == failure(
      1,
      "nothing was recorded: there's no column called fee, at character 5: set fee = 1",
    )
    expect run_command("apply film") == failure(1, "there are no statements to apply")
    expect output_of("log film") == before
  })
}

test "a comment can't swallow a statement" with scenarios {
  with_budget(film, () => {
    in_argument = run_command("apply film '# note\nset rate = 1' 'set days = 1'")
    in_file = run_command("apply film --file -", input: "set days = 1 # note\rset rate = 2\r")
    for result in [in_argument, in_file] {
      expect result.exit_code == 1 and result.stderr.contains("a statement must be on one line")
    }
  })
}

test "a comment can't swallow a statement after a word processor's line break" with scenarios {
  with_budget(film, () => {
    before = output_of("log film")
    result = run_command(
      "apply film --file -",
      input: "set rate = 70 where line = 20\n# Union rise\u{2028}set rate = rate + 5%\n",
    )
    expect result.exit_code == 1 and result.stderr.contains("a statement must be on one line")
    expect output_of("log film") == before
  })
}

test "--was takes a statement that ends in a line break" with scenarios {
  with_budget(film, () => {
    question = "what-if film 1 --was 'set rate = 1"
    expect output_of("{question}\n'") == output_of("{question}'")
  })
}

// These are all the characters after which Unicode says that a line must end.
const line_breaks: List<Text> = ["\n", "\r", "\u{b}", "\u{c}", "\u{85}", "\u{2028}", "\u{2029}"]

// Gives the text to `--was` and then to `apply`, which have to agree. Returns true if it's taken.
fn is_taken(source: Str) -> Bool {
  asked = run_command(shlex.join(["what-if", "film", "1", "--was", source]))
  applied = run_command(shlex.join(["apply", "film", source]))
  expect asked.exit_code == applied.exit_code
  if applied.exit_code == 0 { return true }
  expect applied.exit_code == 1
  expect [asked, applied].all(result => result.stderr.contains("a statement must be on one line"))
  false
}

test "whatever the line break, no update is hidden behind a comment" with scenarios {
  separator = each(line_breaks)
  with_budget(film, () => {
    for start in [
      "# note",
      " #",
      "# it's",
      "set days = 1  # one",
      "set item = '''#' # it's",
      "set days = # one",
    ] {
      for gap in [separator, " {separator}{separator}\t"] {
        source = "{start}{gap}set rate = 7"
        expect not is_taken(source)

        // A file's lines end at line feeds.
        result = run_command("apply film --file -", input: "set total = 1\n{source}\n")
        if result.exit_code == 0 {
          expect separator == "\n" and texts_in(result.stdout).last() == "set rate = 7"
        } else {
          expect result.exit_code == 1
          expect separator == "\n" or result.stderr.contains("a statement must be on one line")
        }
      }
    }
  })
}

test "a line break that hides nothing is taken by apply and --was alike" with scenarios {
  separator = each(line_breaks)
  with_budget(film, () => {
    for ending in ["", " \t", separator] {
      expect is_taken("set days = 1  # one{separator}{ending}")
    }

    expect is_taken(" \nset days = 1\r\n")
    expect output_of("apply film --file -", "# note{separator} \nset days = 1").lines().size == 2

    is_soft = separator != "\n" and separator != "\r"
    expect is_taken("set item = 'a # b{separator}c'  # note") == is_soft
    expect is_taken("set days = 1  # one{separator}\u{a0}") == is_soft
  })
}

test "an option that's given twice is a wrong command line, and nothing is done" with scenarios {
  with_budget(film, () => {
    scenarios.write_file("rates.txt", "set rate = 200\n")
    scenarios.write_file("days.txt", "set days = 60\n")
    before = output_of("log film")
    for arguments in [
      "apply film --file rates.txt --file days.txt",
      "apply --file=rates.txt film --file=rates.txt",
      "init new crew.csv --checkpoint-every 2 --checkpoint-every 3",
      "show film --after 1 --after 2",
      "show film --csv --csv",
      "show film --export --export",
      "log film --standing --standing",
      "what-if film 1 --was 'set total = 1' --was 'set total = 2'",
      "what-if film 1 --dropped --dropped",
      "what-if film 1 --dropped --explain --explain",
      "what-if film 1 --dropped --verify --verify",
      "what-if film 1 --dropped --csv --csv",
    ] {
      result = run_command(arguments)
      expect result.exit_code == 2 and result.stdout == "" and result.stderr.contains("given twice")
    }

    expect output_of("log film") == before and scenarios.read_file("new/log") is none
  })
}

test "a CSV that's refused creates no budget" with scenarios {
  with_budget(film, () => {
    scenarios.write_file("twice.csv", "line,rate\n1,5\n1,6")
    expect run_command("init new twice.csv") == failure(1, "two lines are numbered 1")
    expect run_command("show new") == failure(3, "there's no budget in that folder")
  })
}

test "an export reads back, or is refused" with scenarios {
  budget = """
    Line,code:text,item,days:0,fx:4,rate,note:text
    2102,0200,'Tis Pity,5,1,-7.5,
    1101,0100,-x,3,1.2345,100,
    """
  play([("b.csv", budget)], () => {
    created = output_of("init film b.csv")
    expect created
      == "Created a budget of 2 lines: code (text), item (text), days, fx, rate, note (text)\n"
    halve = `set days = days / 2, note = '=A1, "B"' where line = 1101`
    expect output_of("apply film --file -", halve)
      == "statement  lines  text\n        1      1  {halve}\n"
    halved = output_of("show film --export")
    expect halved == """
      line,code:text,item:text,days:0,fx:4,rate:2,note:text
      1101,0100,-x,2,1.2345,100.00,"=A1, ""B\"\"\"
      2102,0200,'Tis Pity,5,1.0000,-7.50,

      """

    _ = output_of(`apply film "set note = ' late' where line = 2102"`)
    expect run_command("show film --export")
      == failure(1, "nothing was exported, as init would trim the note on line 2102")
    expect run_command("show film --export --csv").exit_code == 2

    first = output_of("show film --export --after 0")
    expect first == """
      line,code:text,item:text,days:0,fx:4,rate:2,note:text
      1101,0100,-x,3,1.2345,100.00,
      2102,0200,'Tis Pity,5,1.0000,-7.50,

      """
    scenarios.write_file("again.csv", first)
    expect output_of("init again again.csv") == created
    _ = output_of("apply again --file -", halve)
    expect output_of("show again --export") == halved
  })
}

test "headings and statements may have combining marks" with scenarios {
  with_budget(film, () => {
    scenarios.write_file("marks.csv", "line,ค่าจ้าง,Di\u{301}a\n1,100,3\n2,200,2\n")
    expect output_of("init marks marks.csv") == "Created a budget of 2 lines: ค่าจ้าง, di\u{301}a\n"
    source = "set ค่าจ้าง = ค่าจ้าง * Di\u{301}a where di\u{301}a > 2"
    expect output_of("apply marks '{source}'")
      == "statement  lines  text\n        1      1  {source}\n"

    scenarios.write_file("turkish.csv", "line,İş\n1,100\n")
    _ = output_of("init turkish turkish.csv")
    _ = output_of("apply turkish 'set İŞ = İş + 1'")
    expect output_of("show turkish --csv") == "line,i\u{307}ş\n1,101.00\n"
  })
}

test "a folder must have a budget, except for init" with scenarios {
  with_budget(film, () => {
    expect run_command(`apply . "set rate = 1"`) == failure(3, "there's no budget in that folder")
    expect scenarios.read_file("log") is none
    expect run_command("init film crew.csv")
      == failure(3, "that folder already has a budget's files")
  })
}

test "a question gets each difference with its carriers, and what was replayed" with scenarios {
  with_budget(film, () => {
    expect output_of("{larger_rise} --explain") == """
      Statement 1
        real:    set rate = rate * 110% where line = 10  [1 line]
        what if: set rate = rate * 120% where line = 10  [1 line]

      line  item         column     real  what if   change  carried by
        10  Operator     rate     550.00   600.00   +50.00  1
        10  Operator     total   6050.00  6600.00  +550.00  1 4
        90  Contingency  total    765.00   820.00   +55.00  1 4 5

      carrier  text
            1  set rate = rate * 110% where line = 10
            4  set total = rate * days
            5  set total = 10% * sum(total) where line = 90

      3 cells would be different today.
      Net change in rate: +50.00
      Net change in total: +605.00
      Replayed 3 of 5 statements.

      statement  role      replayed for
              1  changed   rate 10
              2  skipped
              3  skipped
              4  affected  total 10
              5  affected  total 90

      """
  })
}

test "a statement can be dropped, or can set a text that the budget has never had" with scenarios {
  with_budget(film, () => {
    // The writer quotes a row that has a sign in it, so that a spreadsheet can't run a cell.
    expect output_of("what-if film 3 --dropped --csv") == """
      line,item,column,real,what if,change,carried by
      "20","Grip","rate","320.00","300.00","-20.00","3"
      "20","Grip","total","1600.00","1500.00","-100.00","3 4"
      "90","Contingency","total","765.00","755.00","-10.00","3 4 5"

      """
    renamed = output_of(`what-if film 3 --csv --was "set rate = 320, item = 'Key' where line = 20"`)
    expect renamed.lines()[1..] == ["20,Grip,item,Grip,Key,,3"]
    expect output_of("what-if film 2 --dropped --explain").contains("2  changed   days 10-20\n")
  })
}

test "an answer can be checked against a full replay" with scenarios {
  with_budget(film, () => {
    expect output_of("{larger_rise} --verify")
      == output_of(larger_rise) + "A full replay gives the same differences.\n"
  })
}

test "a question that has no answer says why" with scenarios {
  with_budget(film, () => {
    _ = output_of(`apply film "set rate = total / days where line < 90"`)
    expect run_command(`what-if film 2 --was "set days = days - 4"`)
      == failure(1, "in that past, statement 6 couldn't have run: it divides by zero on line 20")
    expect run_command("what-if film 0 --dropped")
      == failure(1, "there's no statement 0, as the log has 6")
    expect run_command("what-if film 7 --dropped")
      == failure(1, "there's no statement 7, as the log has 6")
    expect run_command("what-if film 1 --was x")
      == failure(1, "expected set, keep or release, at character 1: x")
    expect run_command("what-if film 1").exit_code == 2
  })
}

test "a changed past that overflows has no answer, even if the cell is overwritten" with scenarios {
  with_budget(film, () => {
    _ = output_of(`apply film "set total = rate * rate * rate" "set total = 0"`)
    expect run_command(`what-if film 1 --was "set rate = 1000000 where line = 10"`)
      == failure(1, "in that past, statement 6 couldn't have run: a number is too large on line 10")
  })
}

test "a budget with no text has no labels, and scattered lines are listed apart" with scenarios {
  with_budget(film, () => {
    scenarios.write_file("bare.csv", "line,rate\n1,5\n2,5\n3,5\n4,5")
    _ = output_of("init bare bare.csv")
    _ = output_of(`apply bare "set rate = 4 where line <> 3"`)
    answer = output_of("what-if bare 1 --dropped --explain")
    expect answer.contains("line  label  column  real  what if  change  carried by\n")
    expect answer.contains("   4         rate    4.00     5.00   +1.00  1\n")
    expect answer.contains("1  changed  rate 1-2, 4\n")
  })
}

const pasted_formula =
  "keep total = sum(rate where dept in ('Camera\u{200e}', 'Grip\tLight'))\twhere line = 9"

const pasted = Sample {
  csv: "line,dept,rate,total\n1,Camera\u{200e},100,0\n2,Grip\tLight,50,0\n9,Total,0,0\n",
  summary: "3 lines: dept (text), rate, total",
  log: "statement  lines  text\n        1      1  {pasted_formula}",
}

test "a formula's tabs and direction marks are shown, and carried into an export" with scenarios {
  with_budget(pasted, () => {
    expect output_of("log film") == "statement  lines  text\n        1      1  {pasted_formula}\n"
    answer = output_of("what-if film 1 --was \"{pasted_formula} and 1 = 2\"")
    expect answer.contains("  real:    {pasted_formula}  [1 line]\n")
    expect answer.contains("  what if: {pasted_formula} and 1 = 2  [0 lines]\n")
    expect answer.contains("carrier  text\n      1  {pasted_formula}\n")

    scenarios.write_file("next.csv", output_of("show film --export"))
    _ = output_of("init next next.csv")
    _ = output_of("apply next --file -", as_file(texts_in(output_of("log film --standing"))))
    expect output_of("show next --csv").lines()[3] == "9,Total,0.00,150.00"

    _ = output_of("init again crew.csv")
    expect output_of("apply again \"{pasted_formula}\"") == output_of("log film")
  })
}

test "a pasted formula can be imagined otherwise, with a line break at the end" with scenarios {
  with_budget(pasted, () => {
    narrower = "keep total = sum(rate where line = 1) where line = 9\n"
    expect output_of("what-if film 1 --was '{narrower}' --csv") == """
      line,dept,column,real,what if,change,carried by
      "9","Total","total","150.00","100.00","-50.00","1"

      """
  })
}

test "a stand-in for a control character is refused, except in a comment" with scenarios {
  with_budget(pasted, () => {
    listed = texts_in(
      output_of("apply film --file -", "set dept = '#\u{1b}[2J'\nset rate = 1  # it's \u{7}")
    )
    expect listed == ["set dept = '#\u{fffd}[2J'", "set rate = 1  # it's \u{fffd}"]

    reason = "\u{fffd} stands for a character that couldn't be shown, at character 14: {listed[0]}"
    expect run_command("apply film --file -", input: as_file(listed))
      == failure(1, "nothing was recorded: {reason}")
    expect run_command("what-if film 2 --was \"{listed[0]}\"") == failure(1, reason)
    expect texts_in(output_of("apply film --file -", listed[1])) == listed[1..]
  })
}

test "a question leaves every file as it was" with scenarios {
  with_budget(film, () => {
    names = ["film/head", "film/log", "film/checkpoint-2", "film/checkpoint-4"]
    before = names.map(name => scenarios.read_file_bytes(name))
    _ = output_of(larger_rise)
    expect not before.has(none) and names.map(name => scenarios.read_file_bytes(name)) == before
  })
}
