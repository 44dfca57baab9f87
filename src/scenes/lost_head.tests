// A head that's missing, damaged or older than the log, and what `repair` makes of it.
import server/scenarios { CommandResult, run_command }
import ../report { texts_in }
import ./helpers {
  bytes_of, cut_log, failure, film, larger_rise, needs_backup, new_budget, output_of, seal_size,
  with_budget,
}

fn lose_head() {
  if each(false, true) {
    scenarios.write_file("film/head", "damaged\n")
  } else {
    scenarios.main_host().edit_disk(disk => { _ = disk.files.swap_remove("film/head") })
  }
}

fn run_with_size_limit(arguments: Str, limit: Int) -> CommandResult {
  usual = scenarios.main_host().edit_disk(disk => replace(edit disk.max_file_size, limit))
  result = run_command(arguments)
  scenarios.main_host().edit_disk(disk => { disk.max_file_size = usual })
  result
}

const head_rebuilt = "Rebuilt the head.\nRebuilt 0 checkpoints.\n"

test "an older head isn't taken for the whole history" with scenarios {
  with_budget(film, () => {
    older = scenarios.read_file_bytes("film/head") else panic("the budget has a head")
    _ = output_of(`apply film "set rate = 999"`)
    confirmed = output_of("log film")
    scenarios.write_file("film/head", older)

    refusal = failure(3, "the file called head is older than the log, so run repair")
    expect run_command("show film") == refusal
    expect run_command(`apply film "set days = 1"`) == refusal
    expect output_of("repair film") == head_rebuilt
    expect output_of("log film") == confirmed
  })
}

// Restoring both the head and the log is a true return to the past, so that's left out.
test "whichever files are put back from a backup, nothing is lost unnoticed" with scenarios {
  backed_up = each(0..3)
  names = [each("head", "log"), "checkpoint-6", "checkpoint-10"].filter(_ => each(false, true))
  with_budget(film, () => {
    var backup = List<List<u8>?>()
    for batch in 0..3 {
      if batch == backed_up {
        backup = names.map(name => scenarios.read_file_bytes("film/{name}"))
      }

      _ = output_of(`apply film "set rate = rate * 2" "set days = days + rate"`)
    }

    reads = ["log film", "show film", larger_rise]
    answers = reads.map(arguments => output_of(arguments))
    for index, name in names { scenarios.write_file("film/{name}", backup[index] else []) }

    is_refused = names.has("head") or names.has("log")
    for index, arguments in reads {
      result = run_command(arguments)
      expect result.exit_code == if is_refused { 3 } else { 0 }
      expect result.stdout == if is_refused { "" } else { answers[index] }
    }

    if is_refused {
      expect run_command(`apply film "set total = 1"`).exit_code == 3
    }

    if names.has("log") {
      expect run_command("repair film") == failure(3, "the file called log is damaged")
    } else {
      _ = output_of("repair film")
      expect reads.map(arguments => output_of(arguments)) == answers
    }
  })
}

test "repair rebuilds the head of a new budget" with scenarios {
  with_budget(new_budget, () => {
    shown = output_of("show film")
    lose_head()
    expect output_of("repair film") == head_rebuilt
    expect output_of("show film") == shown
  })
}

test "repair rebuilds the head after a batch that didn't fit in the log" with scenarios {
  with_budget(film, () => {
    confirmed = output_of("log film")
    expect run_with_size_limit(`apply film "set days = 2"`, bytes_of("film/log").size).exit_code
      == 3
    lose_head()
    expect output_of("repair film") == head_rebuilt
    expect output_of("log film") == confirmed
  })
}

test "whatever the limit on a file's size, a lost head is rebuilt with just what was confirmed"
    with scenarios {
  with_budget(film, () => {
    (head, log) = (bytes_of("film/head"), bytes_of("film/log"))
    var confirmed = texts_in(output_of("log film")), limit = log.size - seal_size - 6
    loop {
      result = run_with_size_limit(`apply film "set days = 2"`, limit)
      if result.exit_code == 0 { confirmed.push("set days = 2") }
      scenarios.write_file("film/head", "damaged")
      expect output_of("repair film") == head_rebuilt
      expect texts_in(output_of("log film")) == confirmed
      if result.exit_code == 0 { break }
      expect result.exit_code == 3 and (bytes_of("film/head"), bytes_of("film/log")) == (head, log)
      limit += 1
    }
  })
}

test "whatever fails, repair gives back the budget as it was, or asks for a backup" with scenarios {
  with_budget(film, () => {
    result = simulate(() => run_command(`apply film "set days = 2"`))
    scenarios.main_host().power_loss()  // A later one could change the log while it's compared.
    (listed, log) = (run_command("log film").stdout, bytes_of("film/log"))
    scenarios.write_file("film/head", "damaged")
    repaired = run_command("repair film")
    if result.exit_code == 0 or repaired.exit_code == 0 {
      expect repaired.exit_code == 0 and output_of("log film") == listed
    } else {
      expect repaired == failure(3, needs_backup)
      expect scenarios.read_file("film/head") == "damaged" and bytes_of("film/log") == log
    }
  })
}

// What's left of a seal shows nothing, and an earlier version could leave none at all.
test "wherever the log is cut, repair doesn't guess at a lost head" with scenarios {
  with_budget(new_budget, () => {
    for _ in 0..each(0, 2) { _ = output_of(`apply film "set days = 2"`) }
    lose_head()
    (head, log) = (scenarios.read_file_bytes("film/head"), bytes_of("film/log"))
    for size in 0..log.size {
      scenarios.write_file("film/log", log[..size])
      expect run_command("repair film") == failure(3, needs_backup)
      expect scenarios.read_file_bytes("film/head") == head and bytes_of("film/log") == log[..size]
    }
  })
}

test "while the log is there, no command says that there's no budget" with scenarios {
  with_budget(film, () => {
    cut_log(each(0, seal_size))
    lose_head()
    problem = if scenarios.read_file("film/head") is none {
      "missing, so run repair"
    } else {
      "damaged"
    }

    for arguments in ["show film", "log film", larger_rise, `apply film "set days = 2"`] {
      expect run_command(arguments) == failure(3, "the file called head is {problem}")
    }
  })
}
