// Checkpoints that are damaged or can't be read, and how `repair` replaces them.
import file_details
import io
import server/scenarios { CommandResult, run_command }
import ./helpers { as_file, film, larger_rise, output_of, with_budget }

// The folder `daily` has the five updates, and a checkpoint after each. Some of those are damaged.
fn with_damaged_checkpoints(numbers: [Int], scene: fn()) {
  with_budget(film, () => {
    _ = output_of("init daily crew.csv --checkpoint-every 1")
    _ = output_of("apply daily --file -", as_file(film.statements()))
    for number in numbers { scenarios.write_file("daily/checkpoint-{number}", "damaged") }
    scene()
  })
}

type Unreadable = folder | private_file | pipe | link_to_itself | link_to_folder | link_to_log

fn put_in_place(thing: Unreadable, number: Int) {
  scenarios.main_host().run_function(() => {
    path: Path = "daily/checkpoint-{number}"
    {
      if thing is not :private_file { io.remove(path) }
      match thing {
        :folder => io.make_folders(path)
        :private_file => file_details.chmod(path, 0o200)
        :pipe => file_details.make_pipe(path, 0o600)
        :link_to_itself => {
          name = "checkpoint-{number}"
          file_details.make_symlink_below(io.Folder.open_to_edit("daily"), name, name)
        }
        :link_to_folder => file_details.make_symlink(".", path)
        :link_to_log => file_details.make_symlink("log", path)
      }
    } catch _ {
      panic("the disk should allow this")
    }
  })
}

fn is_folder(path: Str) -> Bool {
  scenarios.main_host().edit_disk(disk => disk.is_folder(path))
}

test "a damaged checkpoint changes no answer, and only repair mends it" with scenarios {
  with_budget(film, () => {
    answer = output_of(larger_rise)
    scenarios.write_file("film/checkpoint-2", "damaged")
    expect run_command(larger_rise) == CommandResult {
      stdout: answer,
      stderr: "retake: checkpoint 2 needs repair, so the log is used instead\n",
    }

    expect output_of("repair film") == "Rebuilt 1 checkpoint.\n"
    expect output_of(larger_rise) == answer
  })
}

test "a question goes past each damaged checkpoint once" with scenarios {
  with_damaged_checkpoints([1, 2, 3, 4, 5], () => {
    warnings = run_command("what-if daily 1 --dropped").stderr.lines().map(line => copy line)
    expect warnings.sorted() == List.filled_by(5, index => {
      "retake: checkpoint {index + 1} needs repair, so the log is used instead"
    })
  })
}

// A warning stands for a replay of the statements since the checkpoint before.
test "whichever checkpoints are damaged, the answer holds and none is passed twice" with scenarios {
  damaged = List.filled_by(5, index => index + 1).filter(_ => each(false, true))
  with_damaged_checkpoints(damaged, () => {
    _ = output_of("init whole crew.csv --checkpoint-every 1")
    _ = output_of("apply whole --file -", as_file(film.statements()))
    for number in 1..=5 {
      for change in ["--dropped", `--was "set total = rate where days > 4"`] {
        result = run_command("what-if daily {number} {change} --explain")
        expect result.stdout == output_of("what-if whole {number} {change} --explain")
        expect Set.of(result.stderr.lines()).size == result.stderr.lines().size
      }
    }
  })
}

test "a folder in place of a checkpoint doesn't lock the budget" with scenarios {
  with_budget(film, () => {
    shown = output_of("show film")
    scenarios.main_host().edit_disk(disk => {
      _ = disk.files.swap_remove("film/checkpoint-4")
      disk.folders["film/checkpoint-4"] = true
    })

    expect run_command("show film") == CommandResult {
      stdout: shown,
      stderr: "retake: checkpoint 4 needs repair, so the log is used instead\n",
    }
  })
}

test "a checkpoint that can't be read for any reason is just a damaged one" with scenarios {
  (thing, number) = (each(Unreadable.all), each(2, 5))
  with_damaged_checkpoints([1, number, 3], () => {
    reads = ["show daily", "show daily --after {number}", "what-if daily 1 --dropped"]
    results = reads.map(arguments => run_command(arguments))
    put_in_place(thing, number)
    expect reads.map(arguments => run_command(arguments)) == results
    expect run_command(`apply daily "set days = 2"`).exit_code == 0

    if thing is :folder {
      expect run_command("repair daily").exit_code == 3 and is_folder("daily/checkpoint-{number}")
    } else {
      expect output_of("repair daily") == "Rebuilt 3 checkpoints.\n"
    }

    for after in 1..=6 {
      result = run_command("show daily --after {after}")
      expect result.exit_code == 0
      expect (result.stderr != "") == (thing is :folder and after == number)
    }
  })
}

test "repair names each checkpoint that it can't replace" with scenarios {
  with_damaged_checkpoints([3], () => {
    for number in [2, 4] { put_in_place(:folder, number) }
    expect run_command("repair daily") == CommandResult {
      exit_code: 3,
      stderr: """
        retake: checkpoint-2 can't be replaced: "daily/checkpoint-2": it's a folder
        retake: checkpoint-4 can't be replaced: "daily/checkpoint-4": it's a folder
        retake: rebuilt 1 checkpoint, but 2 couldn't be replaced

        """,
    }
  })
}

test "a folder where the next checkpoint belongs doesn't stop an update" with scenarios {
  with_damaged_checkpoints([], () => {
    put_in_place(:folder, 6)
    result = run_command(`apply daily "set days = 2"`)
    expect result.exit_code == 0 and result.stderr.contains("checkpoint-6 can't be replaced")
    expect output_of("log daily").lines().size == 7 and is_folder("daily/checkpoint-6")
  })
}
