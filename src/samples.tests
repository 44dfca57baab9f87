// Histories for the tests of several modules.
import ./history { History, Interval }
import ./opening
import ./region { Region }
import ./sheet { Sheet }

const crew = """
  line,dept,rate,days,total
  1,Camera,500,10,0
  2,Camera,300,10,0
  3,Grip,400,5,0
  4,Reserve,0,0,0
  """

// A history, with the sheets that a store would hold for it. `checkpoints` are by statement number.
pub data Recorded { past: History, today: Sheet, checkpoints: Map<Size, Sheet> }

pub fn record(csv: Str, sources: [Str], interval: Interval = 50) -> Recorded {
  budget = opening.read(csv)
  var past = History { schema: budget.schema, opening: budget.sheet, interval }
  var today = copy budget.sheet, checkpoints = Map<Size, Sheet>()
  checkpoints[0] = today
  for source in sources {
    past.add(source, edit today)
    if past.entries.size % interval == 0 { checkpoints[past.entries.size] = today }
  }

  Recorded { past, today, checkpoints }
}

pub fn history_of(sources: [Str], interval: Interval = 50) -> History {
  record(crew, sources, interval).past
}

// Names each cell by its column and line, as in "rate1 total4".
pub fn cell_names(past: History, cells: Region) -> Text {
  var names = List<Text>()
  for index, column in past.schema.columns {
    for row in cells.rows_in([index]).iter() { names.push("{column.name}{past.line_number(row)}") }
  }

  names.join(" ")
}
