// What a budget's columns are called, and what the numbers in their cells mean.
import decimal { Places }
import unicode
import ./fraction { Scale }

pub type Kind = number(Places) | text

pub data Column { name: Text, kind: Kind }

// A cell of text holds its position in `texts`, which only ever grows.
pub data Schema { columns: List<Column>, texts: Set<Text> = Set() }

const keywords: List<Text> = ["set", "where", "and", "or", "not", "between", "in"]

fn can_start_name(char: Char) -> Bool { unicode.is_letter(char) or char == '_' }

pub fn is_name_char(char: Char) -> Bool {
  can_start_name(char)
    or char is '0'..='9'
    or unicode.category(char) is :nonspacing_mark | :spacing_mark | :enclosing_mark
}

// Returns true if a statement could use this as a column's name.
pub fn is_name(name: Str) -> Bool {
  chars = name.char_list()
  chars.size > 0 and can_start_name(chars[0]) and chars.all(is_name_char) and not keywords.has(name)
}

pub fn Kind.scale(self) -> Scale {
  match self {
    :number(places) => Int(10).pow(places)
    :text => 1
  }
}

// Returns the number that stands for this text, and gives it one if it's new.
pub fn Schema.intern(edit self, text: Str) -> Int {
  @texts.add(text)
  @texts.position(text) else panic("the text was just added")
}

// The first column of text says what each line is for.
pub fn Schema.label_column(self) -> Size? { @columns.find_where(column => column.kind is :text) }

pub fn Schema.cell_text(self, column: Size, cell: Int) -> Text {
  match @columns[column].kind {
    :number(places) => decimal.text(cell, places)
    :text => @texts.key_at(cell)
  }
}
