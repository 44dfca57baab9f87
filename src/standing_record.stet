// How the log keeps the formulas that stand after a statement. Their rules come from the
// statements' texts, and a selection is left out if it's as it was after the statement before.
import ./filter { Selection }
import ./region { Region }
import ./rule { Keeper }
import ./upkeep { Coverage, Standing }

pub data CoverageRecord { covered: Selection?, summed: List<Selection?> }

pub data StandingRecord {
  formulas: List<CoverageRecord> = [],
  totals: List<List<i128>> = [],
  order: List<Size> = [],
  stirred: Region = Region(),
}

fn if_changed(selection: Selection, earlier: read Frozen<Selection>?) -> Selection? {
  if earlier is some(was) and was.value == selection { none } else { selection }
}

// `earlier` is what the statement before left. Returns none if no formula is standing.
pub fn of(standing: Standing, earlier: Standing) -> StandingRecord? {
  if standing.formulas.is_empty() { return none }
  formulas = standing.formulas.map(formula => {
    was = earlier.coverage_of(formula.keeper.number)
    CoverageRecord {
      covered: if_changed(formula.covered.value, was?.covered),
      summed: List.filled_by(formula.summed.size, index => {
        if_changed(formula.summed[index].value, was?.summed.get(index))
      }),
    }
  })

  StandingRecord {
    formulas,
    totals: standing.totals,
    order: standing.order,
    stirred: standing.stirred,
  }
}

fn restored(saved: Selection?, earlier: read Frozen<Selection>?) -> Frozen<Selection>? {
  if saved is some(selection) { Frozen.of(selection) } else { try earlier }
}

// Returns none if the record doesn't fit these formulas.
pub fn StandingRecord.restore(self, take keepers: List<Keeper>, earlier: Standing) -> Standing? {
  if @formulas.size != keepers.size { return none }
  var formulas = List<Coverage>()
  for position, keeper in take keepers {
    (saved, was) = (@formulas[position], earlier.coverage_of(keeper.number))
    if saved.summed.size != keeper.rule.sums.size { return none }
    var summed = List<Frozen<Selection>>()
    for index, selection in saved.summed {
      summed.push(try restored(selection, was?.summed.get(index)))
    }

    formulas.push(Coverage { keeper, covered: try restored(saved.covered, was?.covered), summed })
  }

  Standing { formulas, totals: @totals, order: @order, stirred: @stirred }
}
