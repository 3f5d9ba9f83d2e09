// Lays out the report's tables, and its long lists.
import unicode

const line_width = 96

pub type Column { heading: Text, alignment: unicode.Align, cells: List<Text> }

pub fn left_column(heading: Str, take cells: List<Text>) -> Column {
  Column { heading, alignment: :left, cells }
}

pub fn right_column(heading: Str, take cells: List<Text>) -> Column {
  Column { heading, alignment: :right, cells }
}

pub fn count_column(heading: Str, counts: [Int]) -> Column {
  right_column(heading, counts.map(count => count.with_commas()))
}

// The headings, and then a line for each row.
pub fn table_text(columns: [Column]) -> Text {
  require not columns.is_empty()
  require columns.all(column => column.cells.size == columns[0].cells.size)

  var rows: List<List<Text>> = [columns.map(column => column.heading)]
  for at in 0..columns[0].cells.size { rows.push(columns.map(column => column.cells[at])) }
  unicode.format_table(rows, columns.map(column => column.alignment))
}

// Fills indented lines with the words.
pub fn wrapped(words: [Text]) -> Text {
  var text = "", line = " "
  for word in words {
    if line.size + 1 + word.size > line_width {
      text += line + "\n"
      line = " "
    }

    line += " " + word
  }

  text + line + "\n"
}
