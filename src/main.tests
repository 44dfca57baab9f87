// The everyday commands and the command line, run by the real main on a simulated machine. Each
// other subject has a file in scenes/.
import server/scenarios { run_command }
import ./scenes/helpers { failure, film, output_of, with_budget }

// Runs the scene on a simulated machine that has the real main, and these files.
pub fn play(files: [(Str, [u8])], scene: fn()) {
  scenarios.run(main, autostart: false, files: files, scene)
}

test "a week's updates are applied from a file, shown and questioned" with scenarios {
  budget = """
    line,item,dept,rate,days,fringe:4,total
    10,Operator,Camera,500,10,0.2,0
    20,Mileage,Camera,1.500,4,0.2,0
    30,Mixer,Sound,400,5,0.2,0
    """
  week = """
    # Week one
    set rate = rate + 10% where line = 10

      set days = days + 1 where dept = 'Sound'
    set total = rate * days * (1 + fringe + 2%)
    set rate = total / days where line = 20
    """
  play([("b.csv", budget), ("u.txt", week)], () => {
    expect output_of("init film b.csv --checkpoint-every 2")
      == "Created a budget of 3 lines: item (text), dept (text), rate, days, fringe, total\n"
    expect output_of("apply film --file u.txt") == """
      statement  lines  text
              1      1  set rate = rate + 10% where line = 10
              2      1  set days = days + 1 where dept = 'Sound'
              3      3  set total = rate * days * (1 + fringe + 2%)
              4      1  set rate = total / days where line = 20

      """

    // The mileage opened as 1.50, and each total is 1.224 times its rate and days.
    expect output_of("show film --after 3") == """
      line  item      dept      rate   days  fringe    total
        10  Operator  Camera  550.00  10.00  0.2000  6732.00
        20  Mileage   Camera    1.50   4.00  0.2000     7.34
        30  Mixer     Sound   400.00   6.00  0.2000  2937.60

      """
    expect output_of("what-if film 1 --dropped --explain") == """
      Statement 1
        real:    set rate = rate + 10% where line = 10  [1 line]
        what if: it had never been made

      line  item      column     real  what if   change  carried by
        10  Operator  rate     550.00   500.00   -50.00  1
        10  Operator  total   6732.00  6120.00  -612.00  1 3

      carrier  text
            1  set rate = rate + 10% where line = 10
            3  set total = rate * days * (1 + fringe + 2%)

      2 cells would be different today.
      Net change in rate: -50.00
      Net change in total: -612.00
      Replayed 2 of 4 statements.

      statement  role      replayed for
              1  changed   rate 10
              2  skipped
              3  affected  total 10
              4  skipped

      """

    expect run_command(`what-if film 2 --was "set days = 0 where line = 20"`)
      == failure(1, "in that past, statement 4 couldn't have run: it divides by zero on line 20")
    expect run_command(`apply film "set days = 1" --file u.txt`)
      == failure(1, "give statements or --file, but not both")

    garbled = "set days = 2 where dept = 'Sou\u{fffd}nd'"
    reason = "\u{fffd} stands for a character that couldn't be shown, at character 31"
    expect run_command("apply film 'set days = 1' \"{garbled}\"")
      == failure(1, "nothing was recorded: {reason}: {garbled}")
    expect run_command("show film --after 5")
      == failure(1, "there's no statement 5, as the log has 4")
  })
}

test "the budget is shown as it is, or as it was" with scenarios {
  with_budget(film, () => {
    expect output_of("show film") == """
      line  item           rate   days    total
        10  Operator     550.00  11.00  6050.00
        20  Grip         320.00   5.00  1600.00
        90  Contingency    0.00   0.00   765.00

      """
    expect output_of("show film --after 1 --csv").lines()[1] == "10,Operator,550.00,10.00,0.00"
    expect run_command("show film --after 6")
      == failure(1, "there's no statement 6, as the log has 5")
  })
}

test "a statement is confirmed with its number, and logged" with scenarios {
  with_budget(film, () => {
    expect output_of(`apply film "set days = 2"`)
      == "statement  lines  text\n        6      3  set days = 2\n"
    expect output_of("log film").lines()[6] == "        6      3  set days = 2"
  })
}

test "one bad statement refuses its whole batch" with scenarios {
  with_budget(film, () => {
    before = output_of("log film")
    expect run_command(`apply film "set rate = 1" "set rate = 1 / days"`)
      == failure(1, "nothing was recorded: it divides by zero on line 90: set rate = 1 / days")
    expect run_command(`apply film "set rate = 1" "set fee = 1"`) == failure(
      1,
      "nothing was recorded: there's no column called fee, at character 5: set fee = 1",
    )
    expect run_command("apply film") == failure(1, "there are no statements to apply")
    expect output_of("log film") == before
  })
}

test "an option that's given twice is a wrong command line, and nothing is done" with scenarios {
  with_budget(film, () => {
    scenarios.write_file("rates.txt", "set rate = 200\n")
    scenarios.write_file("days.txt", "set days = 60\n")
    before = output_of("log film")
    for arguments in [
      "apply film --file rates.txt --file days.txt",
      "apply --file=rates.txt film --file=rates.txt",
      "init new crew.csv --checkpoint-every 2 --checkpoint-every 3",
      "show film --after 1 --after 2",
      "show film --csv --csv",
      "show film --export --export",
      "log film --standing --standing",
      "what-if film 1 --was 'set total = 1' --was 'set total = 2'",
      "what-if film 1 --dropped --dropped",
      "what-if film 1 --dropped --explain --explain",
      "what-if film 1 --dropped --verify --verify",
      "what-if film 1 --dropped --csv --csv",
    ] {
      result = run_command(arguments)
      expect result.exit_code == 2 and result.stdout == "" and result.stderr.contains("given twice")
    }

    expect output_of("log film") == before and scenarios.read_file("new/log") is none
  })
}
