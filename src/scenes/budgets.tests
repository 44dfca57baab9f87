// Creating a budget from a CSV, and exporting one.
import server/scenarios { run_command }
import ../main { play }
import ./helpers { failure, film, output_of, with_budget }

test "a CSV that's refused creates no budget" with scenarios {
  with_budget(film, () => {
    scenarios.write_file("twice.csv", "line,rate\n1,5\n1,6")
    expect run_command("init new twice.csv") == failure(1, "two lines are numbered 1")
    expect run_command("show new") == failure(3, "there's no budget in that folder")
  })
}

test "an export reads back, or is refused" with scenarios {
  budget = """
    Line,code:text,item,days:0,fx:4,rate,note:text
    2102,0200,'Tis Pity,5,1,-7.5,
    1101,0100,-x,3,1.2345,100,
    """
  play([("b.csv", budget)], () => {
    created = output_of("init film b.csv")
    expect created
      == "Created a budget of 2 lines: code (text), item (text), days, fx, rate, note (text)\n"
    halve = `set days = days / 2, note = '=A1, "B"' where line = 1101`
    expect output_of("apply film --file -", halve)
      == "statement  lines  text\n        1      1  {halve}\n"
    halved = output_of("show film --export")
    expect halved == """
      line,code:text,item:text,days:0,fx:4,rate:2,note:text
      1101,0100,-x,2,1.2345,100.00,"=A1, ""B\"\"\"
      2102,0200,'Tis Pity,5,1.0000,-7.50,

      """

    _ = output_of(`apply film "set note = ' late' where line = 2102"`)
    expect run_command("show film --export")
      == failure(1, "nothing was exported, as init would trim the note on line 2102")
    expect run_command("show film --export --csv").exit_code == 2

    first = output_of("show film --export --after 0")
    expect first == """
      line,code:text,item:text,days:0,fx:4,rate:2,note:text
      1101,0100,-x,3,1.2345,100.00,
      2102,0200,'Tis Pity,5,1.0000,-7.50,

      """
    scenarios.write_file("again.csv", first)
    expect output_of("init again again.csv") == created
    _ = output_of("apply again --file -", halve)
    expect output_of("show again --export") == halved
  })
}

test "headings and statements may have combining marks" with scenarios {
  with_budget(film, () => {
    scenarios.write_file("marks.csv", "line,ค่าจ้าง,Di\u{301}a\n1,100,3\n2,200,2\n")
    expect output_of("init marks marks.csv") == "Created a budget of 2 lines: ค่าจ้าง, di\u{301}a\n"
    source = "set ค่าจ้าง = ค่าจ้าง * Di\u{301}a where di\u{301}a > 2"
    expect output_of("apply marks '{source}'")
      == "statement  lines  text\n        1      1  {source}\n"

    scenarios.write_file("turkish.csv", "line,İş\n1,100\n")
    _ = output_of("init turkish turkish.csv")
    _ = output_of("apply turkish 'set İŞ = İş + 1'")
    expect output_of("show turkish --csv") == "line,i\u{307}ş\n1,101.00\n"
  })
}

test "a folder must have a budget, except for init" with scenarios {
  with_budget(film, () => {
    expect run_command(`apply . "set rate = 1"`) == failure(3, "there's no budget in that folder")
    expect scenarios.read_file("log") is none
    expect run_command("init film crew.csv")
      == failure(3, "that folder already has a budget's files")
  })
}
