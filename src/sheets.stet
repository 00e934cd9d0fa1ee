// What the CSV inputs have in common.
import csv
import ./versions { Version }

pub data Mistake { line: Int, message: Text }

// The cells are trimmed, and in the order that they were asked for.
pub data Row { line: Int, cells: List<Text> }

// Finds the columns by their headings, in any order and any case. Other columns are ignored.
pub fn rows(text: Str, columns: [Str]) -> List<Row> {
  read_rows(text, columns) catch csv.ParseError(e) {
    fail Mistake { line: e.line, message: "{e.kind.message()}" }
  }
}

fn read_rows(text: Str, columns: [Str]) -> List<Row> {
  var reader = csv.named_reader(text, ',')
  reader.rename_columns(name => name.trim().lower_ascii())
  var positions = List<Int>()
  for column in columns {
    position = reader.names.find_where(name => name == column)
      else fail Mistake { line: 1, message: "there's no column named {column}" }
    positions.push(position)
  }

  var found = List<Row>()
  while reader.next() {
    found.push(Row { line: reader.line, cells: positions.map(at => copy reader.row[at].trim()) })
  }

  found
}

pub fn Row.mistake(self, message: Str) -> Mistake { Mistake { line: @line, message } }

pub fn Row.version(self, column: Int) -> Version {
  cell = @cells[column]
  versions.parse(cell) else fail @mistake("\"{cell}\" isn't a version such as 3.10 or 3.10.4")
}
