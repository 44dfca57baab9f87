// Whole statements that are past the head: how they're left out, warned of and set aside.
import server/scenarios { CommandResult, check_concurrent, run_command }
import ./helpers {
  as_file, bytes_of, cut_log, failure, film, larger_rise, needs_backup, output_of, seal_size,
  top_sheet_at_each_interval, with_budget,
}

fn left_out(count: Size) -> Text {
  if count == 0 { return "" }
  counted = if count == 1 { "1 statement" } else { "{count} statements" }
  "retake: the budget leaves out {counted} past the log's head, which may have been confirmed\n"
}

test "a keep and a release past the head are set aside like any other statement" with scenarios {
  with_budget(top_sheet_at_each_interval(), () => {
    (older, shown) = (bytes_of("film/head"), output_of("show film"))
    lost = "release 2\nkeep days = sum(days where dept = 'Camera') where line = 2199\n"
    _ = output_of("apply film --file -", lost)
    cut_log(1)
    scenarios.write_file("film/head", older)

    expect run_command("show film") == CommandResult { stdout: shown, stderr: left_out(2) }
    expect run_command(`apply film "set days = 2 where line = 2199"`).exit_code == 0
    expect scenarios.read_file("film/set-aside-1") == lost
  })
}

test "a confirmed update doesn't vanish when its seal and then its head are lost" with scenarios {
  with_budget(film, () => {
    (older, shown) = (bytes_of("film/head"), output_of("show film"))
    _ = output_of(`apply film "set rate = rate + 50 where item = 'Grip'"`)
    cut_log(each(1, seal_size))

    scenarios.write_file("film/head", "damaged")
    expect run_command("repair film") == failure(3, needs_backup)
    scenarios.write_file("film/head", older)

    warning = left_out(1)
    expect run_command("show film") == CommandResult { stdout: shown, stderr: warning }
    expect run_command(`apply film "set days = 2"`) == CommandResult {
      stdout: "statement  lines  text\n        6      3  set days = 2\n",
      stderr: "{warning}retake: what was left out is saved in film/set-aside-1\n",
    }

    expect output_of("apply film --file film/set-aside-1").lines()[1..]
      == ["        7      1  set rate = rate + 50 where item = 'Grip'"]
  })
}

const late: List<Text> = [
  "set rate = rate * 2",
  "set item = 'Régie' where line = 20  # it's new",
  "set total = sum(rate where item <> 'Régie')",
]

// Confirms `late`, and then loses the seal and puts back the head from before. The scene is given
// the offsets in the log at which those statements start, and at which the last one ends.
fn with_late_statements(scene: fn([Size])) {
  with_budget(film, () => {
    older = bytes_of("film/head")
    cut_log(seal_size)
    var bounds: List<Size> = [bytes_of("film/log").size]
    for source in late {
      _ = output_of("apply film --file -", source)
      cut_log(seal_size)
      bounds.push(bytes_of("film/log").size)
    }

    scenarios.write_file("film/head", older)
    scene(bounds)
  })
}

test "wherever the log is cut, its whole statements are counted and saved" with scenarios {
  with_late_statements(bounds => {
    (head, log) = (bytes_of("film/head"), bytes_of("film/log"))
    var saved = 0
    for size in bounds[0]..=log.size {
      scenarios.write_file("film/head", head)
      scenarios.write_file("film/log", log[..size])
      whole = bounds[1..].count(end => end <= size)
      result = run_command(`apply film "set days = 2"`)
      expect result.exit_code == 0
      if whole == 0 {
        expect result.stderr == "" and scenarios.read_file("film/set-aside-1") is none
      } else {
        saved += 1
        name = "film/set-aside-{saved}"
        expect result.stderr == "{left_out(whole)}retake: what was left out is saved in {name}\n"
        expect scenarios.read_file(name) == as_file(late[..whole])
      }
    }
  })
}

test "a damaged statement past the head doesn't hide the whole ones around it" with scenarios {
  with_late_statements(bounds => {
    (head, log) = (bytes_of("film/head"), bytes_of("film/log"))
    for at in bounds[0]..log.size {
      var damaged = copy log
      damaged[at] ^= 0xff
      scenarios.write_file("film/head", head)
      scenarios.write_file("film/log", damaged)
      expect run_command(`apply film "set days = 2"`).exit_code == 0

      saved = scenarios.read_file("film/set-aside-{at - bounds[0] + 1}") else ""
      for index, source in late {
        expect saved.lines().has(source) or bounds[index] <= at < bounds[index + 1]
      }
    }
  })
}

test "each command warns once of statements past the head, and leaves them out" with scenarios {
  with_late_statements(bounds => {
    lines: List<Text> = [
      "show film",
      "show film --after 6",
      "log film",
      larger_rise,
      "repair film",
      `apply film "set days = 2" "set rate = 1 / 0"`,
    ]
    log = bytes_of("film/log")
    results = lines.map(arguments => run_command(arguments))
    expect bytes_of("film/log") == log and scenarios.read_file("film/set-aside-1") is none

    scenarios.write_file("film/log", log[..bounds[0]])
    for index, arguments in lines {
      usual = run_command(arguments)
      expect results[index] == CommandResult { ..usual, stderr: left_out(3) + usual.stderr }
    }
  })
}

test "statements are set aside under the lowest free number" with scenarios {
  with_late_statements(_ => {
    taken = ["film/set-aside-1", "film/set-aside-2/in-a-folder", "film/set-aside-4"]
    for name in taken { scenarios.write_file(name, "mine") }
    expect run_command(`apply film "set days = 2"`).stderr.ends_with(" film/set-aside-3\n")
    expect taken.all(name => scenarios.read_file(name) == "mine")
    expect output_of("apply film --file film/set-aside-3").lines().size == 1 + late.size
  })
}

test "if statements can't be set aside, nothing is dropped or recorded" with scenarios {
  with_late_statements(_ => {
    before = (bytes_of("film/head"), bytes_of("film/log"))

    // A checkpoint still fits.
    scenarios.main_host().edit_disk(disk => { disk.max_file_size = as_file(late).size - 1 })
    result = run_command(`apply film "set days = 2"`)
    expect result.exit_code == 3 and result.stdout == ""
    expect result.stderr.contains("retake: nothing was recorded or dropped")
    expect (bytes_of("film/head"), bytes_of("film/log")) == before
  })
}

test "whatever fails, statements leave the log only if they're saved and named" with scenarios {
  with_late_statements(_ => {
    log = bytes_of("film/log")
    result = simulate(() => run_command(`apply film "set days = 2"`))
    scenarios.main_host().power_loss()
    if not bytes_of("film/log").starts_with(log) {
      expect scenarios.read_file("film/set-aside-1") == as_file(late)
      expect result.stderr.contains("is saved in film/set-aside-1\n")
    }
  })
}

const add_one = `apply film "set rate = rate + 1"`
const double = `apply film "set rate = rate * 2" "set total = rate"`

test "of two writers at once, just one sets the statements aside" with scenarios {
  with_late_statements(_ => check_concurrent(add_one, double))
}

test "a reader isn't upset while statements are set aside" with scenarios {
  with_late_statements(_ => check_concurrent("show film", add_one))
}
