import bitset { BitSet }
import ./history { Interval }
import ./question { Question }
import ./samples { cell_names, history_of }
import ./tracing { Start, trace_from }

fn describe(past: History, chosen: Slice) -> List<Text> {
  var lines: List<Text> = ["start with {cell_names(past, chosen.inputs)}"]
  for stage in chosen.stages {
    step = stage.step
    if not step.is_skipped() {
      lines.push("{step.number} sets {cell_names(past, step.cells)}")
    }

    kept = stage.demand.cells.shared_with(past.standing_after(step.number).kept_cells())
    if not kept.is_empty() { lines.push("{step.number} keeps {cell_names(past, kept)}") }

    if not stage.loads.is_empty() {
      lines.push("{step.number} loads {cell_names(past, stage.loads)}")
    }
  }

  lines
}

// Describes the slice for a change to the first statement.
fn after_first(interval: Interval) -> List<Text> {
  past = history_of(
    [
      "set rate = 550 where line = 1",
      "set days = 12",
      "set days = 14 where dept = 'Camera'",
      "set days = days + 1",
      "set rate = rate + 9 where dept = 'Grip'",
      "set total = rate * days",
      "set total = sum(total) where line = 4",
    ],
    interval,
  )
  dropped = Question { number: 1, replacement: Statement {} }
  traced = trace_from(past, dropped, Start { reach: past.entries[0].targets() })
  describe(past, downstream(past, traced, traced.reach))
}

test "a slice has what's affected and what supplies it, on just the rows that matter" {
  expect after_first(50)
    == ["start with rate1", "3 sets days1", "4 sets days1", "6 sets total1", "7 sets total4"]
}

test "a later checkpoint supplies what the change hasn't reached" {
  expect after_first(5) == ["start with rate1", "5 loads days1", "6 sets total1", "7 sets total4"]
}

test "a past cell is supplied from the checkpoint before it" {
  past = history_of(
    ["set days = 1", "set days = 2", "set days = 3", "set rate = days", "set total = 1"],
    3,
  )
  expect describe(past, upstream(past, 5, Region.of([2], BitSet.of([1]))))
    == ["start with days2", "4 sets rate2"]
}

const with_formulas: List<Str> = [
  "keep total = sum(total where line < 4) where line = 4",
  "keep total = rate * days where line < 4",
  "set rate = 550 where line = 1",
  "set days = 12 where line = 3",
  "set days = 14 where line = 1",
  "set dept = 'Cast'",
]

test "a formula is worked out when its inputs are set, and a sum needs only the terms in reach" {
  past = history_of(with_formulas)
  dropped = Question { number: 3, replacement: Statement {} }
  traced = trace_from(past, dropped, Start { reach: past.entries[2].targets() })
  expect describe(past, downstream(past, traced, traced.reach))
    == ["start with rate1 total1", "4 keeps total4", "5 sets days1", "5 keeps total1 total4"]
}

test "a kept cell is supplied by its formula, from when its inputs were last set" {
  past = history_of(with_formulas)
  expect describe(past, upstream(past, 6, Region.of([4], BitSet.of([1, 2]))))
    == ["start with rate2 rate3 days2", "2 keeps total2", "4 sets days3", "4 keeps total3"]
}
