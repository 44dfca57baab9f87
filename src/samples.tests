// Histories for the tests of several modules.
import ./history { History, Interval }
import ./opening
import ./region { Region }

const crew = """
  line,dept,rate,days,total
  1,Camera,500,10,0
  2,Camera,300,10,0
  3,Grip,400,5,0
  4,Reserve,0,0,0
  """

pub fn history_of(sources: [Str], interval: Interval = 50) -> History {
  budget = opening.read(crew)
  var past = History { schema: budget.schema, opening: budget.sheet, interval }
  var today = copy budget.sheet
  for source in sources { past.add(source, edit today) }
  past
}

// Names each cell by its column and line, as in "rate1 total4".
pub fn cell_names(past: History, cells: Region) -> Text {
  var names = List<Text>()
  for index, column in past.schema.columns {
    for row in cells.rows_in([index]).iter() { names.push("{column.name}{past.line_number(row)}") }
  }

  names.join(" ")
}
