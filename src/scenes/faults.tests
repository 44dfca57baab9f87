// Commands that are killed, lose power, meet a failing disk or run at the same time.
import server/scenarios { check_all_or_nothing, check_concurrent, run_command }
import ./helpers { failure, film, larger_rise, output_of, with_budget }

test "whatever fails, a batch is recorded whole or not at all" with scenarios {
  with_budget(
    film,
    () => check_all_or_nothing(`apply film "set rate = rate + 1" "set days = days * 2"`, reads: [
      "log film", "show film",
    ]),
  )
}

test "whatever fails, a budget is created whole or not at all" with scenarios {
  with_budget(film, () => check_all_or_nothing("init sequel crew.csv", ignored_files: [
    "sequel/log",
  ]))
}

test "an init that got as far as the log is finished by repair, or by another init" with scenarios {
  finisher = each("init sequel crew.csv", "repair sequel")
  with_budget(film, () => {
    created = simulate(() => run_command("init sequel crew.csv"))
    scenarios.main_host().power_loss()
    shown = run_command("show sequel")
    if created.exit_code != 0 and scenarios.read_file_bytes("sequel/log") is none {
      expect shown == failure(3, "there's no budget in that folder")
      return
    }

    if created.exit_code != 0 and shown.exit_code != 0 {
      expect shown == failure(3, "the file called head is missing, so run repair")
      _ = output_of(finisher)
    }

    expect output_of("show sequel") == output_of("show film --after 0")
  })
}

table Concurrent | arguments: Str {
  add            | `apply film "set rate = rate + 1"`
  double         | `apply film "set rate = rate * 2" "set total = rate"`
  show           | "show film"
  ask            | larger_rise
  repair         | "repair film"
}

test "two commands at once act as if one ran after the other" with scenarios {
  set_time_limit(120s)
  (first, second) = (each(Concurrent.all), each(Concurrent.all))
  with_budget(film, () => check_concurrent(first.arguments, second.arguments, reads: [
    "log film", "show film",
  ]))
}

test "a budget can be repaired while it's being created" with scenarios {
  with_budget(film, () => check_concurrent("init new crew.csv", "repair new", reads: ["show new"]))
}

test "of two commands that create one budget, only one succeeds" with scenarios {
  with_budget(
    film,
    () => check_concurrent("init new crew.csv", "init new crew.csv --checkpoint-every 9"),
  )
}
