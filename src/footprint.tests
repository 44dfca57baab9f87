import ./opening
import ./parser

const columns = "line,dept,rate,days,total\n1,Grip,0,0,0"
const total = 4

// Each formula is given by its text, the rows that it covers and the rows that its sums add.
// They're numbered from 1.
fn footprints_of(formulas: [(Text, List<Size>, List<Size>)]) -> List<Footprint> {
  var layout = opening.read(columns).schema
  List.filled_by(formulas.size, index => {
    (source, covered, summed) = formulas[index]
    :keep(made) = parser.parse(source, edit layout).change else panic("it's a keep")
    Footprint {
      keeper: Keeper { number: index + 1, rule: made },
      covered: BitSet.of(covered),
      summed: made.sums.map(_ => BitSet.of(summed)),
    }
  })
}

fn top_sheet() -> List<Footprint> {
  footprints_of([
    ("keep total = 10% * sum(total)", [4], [2, 3]),
    ("keep total = sum(total)", [2], [0, 1]),
    ("keep total = rate * days", [0, 1, 3], []),
  ])
}

test "each formula comes after those that feed it, whichever was made first" {
  expect arrange(top_sheet(), Region()) == [2, 1, 0]
}

test "a change spreads to the cells that are worked out from it, and no others" {
  (row, reached): (Size, List<Size>) = each((1, [1, 2, 4]), (3, [3, 4]), (2, []))
  var cells = Region.of([2], BitSet.of([row]))
  spread(top_sheet(), edit cells)
  expect cells.rows_in([total]).list() == reached
}

test "a cell can't be kept and set, or kept twice" {
  expect arrange(top_sheet(), Region.of([total], BitSet.of([3, 5]))) fails Conflict {
    number: 3,
    row: 3,
    trouble: :set_by_hand,
  }

  expect arrange(top_sheet(), Region.of([total], BitSet.of([5]))).size == 3

  twice = footprints_of([
    ("keep total = 1", [0, 1], []),
    ("keep days = 1", [1], []),
    ("keep total = 2", [1, 2], []),
  ])
  expect arrange(twice, Region()) fails Conflict { number: 3, row: 1, trouble: :kept_twice(1) }
}

test "a formula can't feed itself, even if no cell would depend on itself" {
  own = footprints_of([("keep total = total", [1], [])])
  expect arrange(own, Region()) fails Conflict { number: 1, row: 1, trouble: :feeds_itself }

  // Row 0's days would come from its total, and that from row 1's days.
  crossed = footprints_of([("keep total = sum(days)", [0], [1]), ("keep days = total", [0, 1], [])])
  expect arrange(crossed, Region()) fails Conflict { trouble: :feeds_itself, .. }
}

test "two formulas may read each other's columns on other lines" {
  apart = footprints_of([("keep total = days", [0], []), ("keep days = total", [1], [])])
  expect arrange(apart, Region()) == [0, 1]
}

test "the formula that's named is in the loop, and not just fed by it" {
  formulas = footprints_of([
    ("keep rate = total", [2], []),
    ("keep total = days", [1, 2], []),
    ("keep days = total", [1], []),
    ("keep days = rate", [0], []),
    ("keep rate = sum(rate)", [3], [2]),
  ])

  expect arrange(formulas, Region()) fails Conflict { number: 2, row: 1, trouble: :feeds_itself }
}
