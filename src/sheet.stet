// The budget's figures at one point in its history.
import bitset { BitSet }

// A cell holds a count of its column's smallest units, or the number that stands for a text.
// Rows and columns are counted from 0, and column 0 has the line numbers.
pub data Sheet { columns: List<List<Int>> }

pub fn Sheet.height(self) -> Size { @columns[0].size }

pub fn Sheet.all_rows(self) -> BitSet { BitSet.new().complement(@height()) }
