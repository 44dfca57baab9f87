import ./samples { cell_names, history_of }

// In the value, A and B stand for two sums of the column that it keeps.
fn subtotals_with(value: Str) -> Text {
  written =
    value.replace("A", "sum(total where line < 3)").replace("B", "sum(total where dept = 'Grip')")
  past = history_of(["keep total = {written} where line = 4"])
  cell_names(past, kept_by(past.standing_after(1).footprints()))
}

test "sums of its own column make a subtotal, whatever their parentheses" {
  value = each("A", "((A))", "A + B", "A + A", "(A + B) + A", "A + (B + (A))")
  expect subtotals_with(value) == "total4"
}

test "nothing else does, even if it comes to the same" {
  value = each(
    "1 * A",
    "A / 1",
    "10% * A",
    "A + 0",
    "0 + A",
    "A + 0%",
    "A + B + 15%",
    "-A",
    "-(-A)",
    "A - B",
    "A + -B",
    "A * B",
    "max(A, B)",
    "A + rate",
    "sum(rate)",
    "A + sum(rate)",
    "rate + days",
    "0",
  )
  expect subtotals_with(value) == ""
}
