// Checks an answer the slow way: every statement on every row, from the opening budget, with no use
// of the checkpoints or the logged surveys.
import ./difference { Difference }
import ./history { History }
import ./question { Question }
import ./rule { Keeper }
import ./sheet { Pasts }
import ./upkeep { Standing }

pub fn confirms(past: History, question: Question, differences: [Difference]) -> Bool {
  var pasts = Pasts { real: past.opening, imagined: past.opening }
  past.roll_forward(edit pasts.real, 0, past.entries.size)
  var keepers = List<Keeper>(), standing = Standing {}
  for index, entry in past.entries {
    statement = if index + 1 == question.number { question.replacement } else { entry.statement }
    if index + 1 == question.number {
      statement.change.refuse_stray_release(keepers) catch _ { return false }
    }

    statement.change.apply(index + 1, edit keepers)
    standing = upkeep.run(statement, keepers, standing, edit pasts.imagined).1 catch _ {
      return false
    }
  }

  var expected = List<(Size, Size, Int, Int)>()
  for row in 0..pasts.real.height() {
    for column, cells in pasts.real.columns {
      imagined = pasts.imagined.columns[column][row]
      if cells[row] != imagined { expected.push((row, column, cells[row], imagined)) }
    }
  }

  differences.map(cell => (cell.row, cell.column, cell.real, cell.imagined)) == expected
}
