// Which texts are taken as statements, and how they're shown.
import shlex
import server/scenarios { run_command }
import ../report { texts_in }
import ./helpers { Sample, as_file, failure, film, output_of, with_budget }

// ## Comments and line breaks

// These are all the characters after which Unicode says that a line must end.
const line_breaks: List<Text> = ["\n", "\r", "\u{b}", "\u{c}", "\u{85}", "\u{2028}", "\u{2029}"]

// Gives the text to `--was` and then to `apply`, which have to agree. Returns true if it's taken.
fn is_taken(source: Str) -> Bool {
  asked = run_command(shlex.join(["what-if", "film", "1", "--was", source]))
  applied = run_command(shlex.join(["apply", "film", source]))
  expect asked.exit_code == applied.exit_code
  if applied.exit_code == 0 { return true }
  expect applied.exit_code == 1
  expect [asked, applied].all(result => result.stderr.contains("a statement must be on one line"))
  false
}

test "a comment can't swallow a statement" with scenarios {
  with_budget(film, () => {
    in_argument = run_command("apply film '# note\nset rate = 1' 'set days = 1'")
    in_file = run_command("apply film --file -", input: "set days = 1 # note\rset rate = 2\r")
    for result in [in_argument, in_file] {
      expect result.exit_code == 1 and result.stderr.contains("a statement must be on one line")
    }
  })
}

test "a comment can't swallow a statement after a word processor's line break" with scenarios {
  with_budget(film, () => {
    before = output_of("log film")
    result = run_command(
      "apply film --file -",
      input: "set rate = 70 where line = 20\n# Union rise\u{2028}set rate = rate + 5%\n",
    )
    expect result.exit_code == 1 and result.stderr.contains("a statement must be on one line")
    expect output_of("log film") == before
  })
}

test "--was takes a statement that ends in a line break" with scenarios {
  with_budget(film, () => {
    question = "what-if film 1 --was 'set rate = 1"
    expect output_of("{question}\n'") == output_of("{question}'")
  })
}

test "whatever the line break, no update is hidden behind a comment" with scenarios {
  separator = each(line_breaks)
  with_budget(film, () => {
    for start in [
      "# note",
      " #",
      "# it's",
      "set days = 1  # one",
      "set item = '''#' # it's",
      "set days = # one",
    ] {
      for gap in [separator, " {separator}{separator}\t"] {
        source = "{start}{gap}set rate = 7"
        expect not is_taken(source)

        // A file's lines end at line feeds.
        result = run_command("apply film --file -", input: "set total = 1\n{source}\n")
        if result.exit_code == 0 {
          expect separator == "\n" and texts_in(result.stdout).last() == "set rate = 7"
        } else {
          expect result.exit_code == 1
          expect separator == "\n" or result.stderr.contains("a statement must be on one line")
        }
      }
    }
  })
}

test "a line break that hides nothing is taken by apply and --was alike" with scenarios {
  separator = each(line_breaks)
  with_budget(film, () => {
    for ending in ["", " \t", separator] {
      expect is_taken("set days = 1  # one{separator}{ending}")
    }

    expect is_taken(" \nset days = 1\r\n")
    expect output_of("apply film --file -", "# note{separator} \nset days = 1").lines().size == 2

    is_soft = separator != "\n" and separator != "\r"
    expect is_taken("set item = 'a # b{separator}c'  # note") == is_soft
    expect is_taken("set days = 1  # one{separator}\u{a0}") == is_soft
  })
}

// ## Pasted texts

const pasted_formula =
  "keep total = sum(rate where dept in ('Camera\u{200e}', 'Grip\tLight'))\twhere line = 9"

const pasted = Sample {
  csv: "line,dept,rate,total\n1,Camera\u{200e},100,0\n2,Grip\tLight,50,0\n9,Total,0,0\n",
  summary: "3 lines: dept (text), rate, total",
  log: "statement  lines  text\n        1      1  {pasted_formula}",
}

test "a formula's tabs and direction marks are shown, and carried into an export" with scenarios {
  with_budget(pasted, () => {
    expect output_of("log film") == "statement  lines  text\n        1      1  {pasted_formula}\n"
    answer = output_of("what-if film 1 --was \"{pasted_formula} and 1 = 2\"")
    expect answer.contains("  real:    {pasted_formula}  [1 line]\n")
    expect answer.contains("  what if: {pasted_formula} and 1 = 2  [0 lines]\n")
    expect answer.contains("carrier  text\n      1  {pasted_formula}\n")

    scenarios.write_file("next.csv", output_of("show film --export"))
    _ = output_of("init next next.csv")
    _ = output_of("apply next --file -", as_file(texts_in(output_of("log film --standing"))))
    expect output_of("show next --csv").lines()[3] == "9,Total,0.00,150.00"

    _ = output_of("init again crew.csv")
    expect output_of("apply again \"{pasted_formula}\"") == output_of("log film")
  })
}

test "a pasted formula can be imagined otherwise, with a line break at the end" with scenarios {
  with_budget(pasted, () => {
    narrower = "keep total = sum(rate where line = 1) where line = 9\n"
    expect output_of("what-if film 1 --was '{narrower}' --csv") == """
      line,dept,column,real,what if,change,carried by
      "9","Total","total","150.00","100.00","-50.00","1"

      """
  })
}

test "a stand-in for a control character is refused, except in a comment" with scenarios {
  with_budget(pasted, () => {
    listed = texts_in(
      output_of("apply film --file -", "set dept = '#\u{1b}[2J'\nset rate = 1  # it's \u{7}")
    )
    expect listed == ["set dept = '#\u{fffd}[2J'", "set rate = 1  # it's \u{fffd}"]

    reason = "\u{fffd} stands for a character that couldn't be shown, at character 14: {listed[0]}"
    expect run_command("apply film --file -", input: as_file(listed))
      == failure(1, "nothing was recorded: {reason}")
    expect run_command("what-if film 2 --was \"{listed[0]}\"") == failure(1, reason)
    expect texts_in(output_of("apply film --file -", listed[1])) == listed[1..]
  })
}
