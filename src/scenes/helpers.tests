// What the scenes in this folder share. Each runs the real main on a simulated machine.
import server/scenarios { CommandResult, run_command }
import ../main { play }
import ../report { texts_in }

// ## Commands and files

pub fn output_of(arguments: Str, input: Str = "") -> Text {
  result = run_command(arguments, input: input)
  expect result.exit_code == 0 and result.stderr == ""
  result.stdout
}

pub fn failure(exit_code: u8, message: Str) -> CommandResult {
  CommandResult { exit_code, stderr: "retake: {message}\n" }
}

pub const needs_backup = "the log can't show what was confirmed, so the head needs a backup"

pub fn as_file(lines: [Text]) -> Text { lines.map(line => "{line}\n").join("") }

pub fn bytes_of(path: Str) -> List<u8> {
  scenarios.read_file_bytes(path) else panic("the file should exist")
}

// It's written out here, and not taken from the program, because existing logs depend on it.
pub const seal_size = 24

pub fn cut_log(count: Size) {
  log = bytes_of("film/log")
  scenarios.write_file("film/log", log[..log.size - count])
}

// ## Budgets

// `summary` is what `init` says of the CSV, and `log` is how `apply` confirms the statements.
pub data Sample { csv: Text, summary: Text, log: Text? = none, interval: Int? = none }

pub fn Sample.statements(self) -> List<Text> { @log.map(listing => texts_in(listing)) else [] }

// Runs the scene with the sample's CSV in crew.csv, and its budget in the folder `film`.
pub fn with_budget(sample: Sample, scene: fn()) {
  play([("crew.csv", sample.csv)], () => {
    option = sample.interval.map(interval => " --checkpoint-every {interval}") else ""
    expect output_of("init film crew.csv{option}") == "Created a budget of {sample.summary}\n"
    if sample.log is some(listing) {
      expect output_of("apply film --file -", as_file(sample.statements())) == "{listing}\n"
    }

    scene()
  })
}

pub const film = Sample {
  csv: """
    line,item,rate,days,total
    10,Operator,500,10,0
    20,Grip,300,4,0
    90,Contingency,0,0,0
    """,
  summary: "3 lines: item (text), rate, days, total",
  log: """
    statement  lines  text
            1      1  set rate = rate * 110% where line = 10
            2      2  set days = days + 1 where line < 90
            3      1  set rate = 320 where item = 'Grip'
            4      3  set total = rate * days
            5      1  set total = 10% * sum(total) where line = 90
    """,
  interval: 2,
}

pub const larger_rise = `what-if film 1 --was "set rate = rate * 120% where line = 10"`

pub const new_budget = Sample {
  csv: """
    line,item,dept,rate,days,total
    2101,Operator,Camera,770,30,0
    2103,Video assist,Sound,400,10,0
    2199,Camera total,Sum,0,0,0
    9001,Contingency,Sum,0,0,0
    9999,Grand total,Sum,0,0,0
    """,
  summary: "5 lines: item (text), dept (text), rate, days, total",
}

pub const top_sheet = Sample {
  csv: """
    line,item,dept,rate,days,total
    2101,Operator,Camera,770,30,0
    2102,Focus puller,Camera,545.50,30,0
    2103,Video assist,Sound,400,10,0
    2199,Camera total,Sum,0,0,0
    2901,Mixer,Sound,850,20,0
    9001,Contingency,Sum,0,0,0
    """,
  summary: "6 lines: item (text), dept (text), rate, days, total",
  log: """
    statement  lines  text
            1      1  keep total = 10% * sum(total where dept <> 'Sum') where line = 9001
            2      1  keep total = sum(total where dept = 'Camera') where line = 2199
            3      4  keep total = rate * days where dept <> 'Sum'
            4      2  set rate = rate * 105% where dept = 'Camera'
            5      1  set dept = 'Camera' where line = 2103
            6      0  release 1
            7      3  set days = days + 1 where dept = 'Camera'
    """,
}

pub fn top_sheet_at_each_interval() -> Sample { Sample { ..top_sheet, interval: each(50, 2) } }
