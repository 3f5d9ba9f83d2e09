test "a table has each column's cells below its heading, on its own side" {
  columns = [left_column("name", ["a", "longer"]), count_column("games", [1_234_567, 8])]
  expect table_text(columns) == """
    name        games
    a       1,234,567
    longer          8

    """
}

test "a table with no rows still has its headings" {
  expect table_text([left_column("name", []), right_column("gap", [])]) == "name  gap\n"
}

test "wrapping keeps every word, within the width" (count: u8) {
  words = List.filled_by(Int(count), at => "#{at * at}")
  text = wrapped(words)
  expect text.words().map(word => "{word}") == words
  expect text.lines().all(line => line.size <= line_width)
}
