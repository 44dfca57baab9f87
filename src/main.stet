// The command line, and the exit codes.
import cli
import io
import system
import ./commands { Listing, PartialRepair, Refusal, Show, UncertainCommit, WhatIf }
import ./history { Interval }
import ./store { NotSetAside, StoreError }

// Keeps a budget's history, and shows what it would be if one update had been different.
type Command =
  | init(folder: cli.File, csv: cli.File, Init)             // create a budget from a CSV file
  | apply(folder: cli.File, statements: List<Text>, Apply)  // record updates, all or none
  | show(folder: cli.File, Show)                            // print the budget
  | log(folder: cli.File, Listing)                          // list the updates
  | what_if(folder: cli.File, number: Size, WhatIf)         // imagine that one was different
  | repair(folder: cli.File)                                // rebuild the head and checkpoints

data Init {
  checkpoint_every: Interval = 50,  // statements between checkpoints
}

data Apply {
  file: cli.FileOrDash?,  // read the statements from this file, one on each line
}

Command is cli.Cli
Init is cli.Cli
Apply is cli.Cli

fn statements_to_apply(operands: [Text], options: Apply) -> List<Text> {
  file = options.file else return operands
  if operands.size > 0 {
    fail Refusal { message: "give statements or --file, but not both" }
  }

  var lines = List<Text>()
  io.reader_or_stdin(file.path()).each_line(line => {
    lines.push(line.utf8() else fail Refusal { message: "the statements aren't in UTF-8" })
  })

  lines
}

fn run(command: Command) -> Text {
  match command {
    :init(folder, csv, options) =>
      commands.init(folder.path(), io.read_text(csv.path()), options.checkpoint_every)
    :apply(folder, operands, options) =>
      commands.apply(folder.path(), statements_to_apply(operands, options))
    :show(folder, options) => commands.show(folder.path(), options)
    :log(folder, options) => commands.log(folder.path(), options)
    :what_if(folder, number, options) => commands.what_if(folder.path(), number, options)
    :repair(folder) => commands.repair(folder.path())
  }
}

fn complain(exit_code: u8, message: Str) -> u8 {
  io.report(exit_code, "retake: {system.unquoted_line(message)}")
}

fn read_command() -> Command {
  command = cli.read<Command>("retake", reject_repeats: true)

  // That only rejects a repeated option if it has a value.
  var given = Set<Text>()
  for argument in Env.args() {
    if argument == "--" { break }
    if argument.starts_with("--") and not given.add(argument) {
      fail cli.invalid("retake", "{system.unquoted_line(argument)} was given twice")
    }
  }

  command
}

fn main() -> u8 {
  command = read_command() catch e { return cli.report(e) }
  output = run(command) catch e {
    return match e {
      Refusal(refusal) => complain(1, refusal.message)
      StoreError(problem) => complain(3, problem.message)
      io.Error(problem) => complain(3, "{problem}")
      PartialRepair(repair) => complain(3, repair.message)
      NotSetAside(problem) => complain(3, "nothing was recorded or dropped: {problem.cause}")
      UncertainCommit(commit) => complain(
        3,
        "{commit.cause}. See if the log has these statements before you apply them again",
      )
    }
  }

  io.with_stdout(add => add(output)) catch e {
    return complain(4, "the command was carried out, but its output was lost: {e}")
  }

  0
}
