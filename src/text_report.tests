// The claims end at the rows that `section` is given, so these tests go on from there.

type Word = Text where not it.is_empty() and it.bytes.all(byte => byte is '!'..='~')

test "a section shows every cell of every row, whole and in order" (pairs: List<(Word, Word)>) {
  rows: List<List<Text>> = pairs.map(((first, second)) => [first, second])
  shown = section("Title", rows).lines().filter(line => line.starts_with("  "))
  expect shown.map(line => line.words().list().join(" ")) == rows.map(row => row.join(" "))
}

test "a long cell isn't cut short" {
  name = "block/".repeat(1000)
  expect section("Title", [[name, "v1"]]) == "\nTitle (1)\n  {name}  v1\n"
}

test "a line break in a cell can't pass for another row" {
  expect section("Title", [["a", "v1{each("\n", "\r\n")}b  v1"]]).lines().size == 3
}

// A cell is a word, or a word that's repeated to make it long.
type Cells = List<(Word, Bool)> where 1 <= it.size <= 4
type Rows = List<Cells> where it.size <= 8

test "however long some cells are, each row is whole and has little padding" (drawn: Rows) {
  rows = drawn.map(cells => cells.map(((word, is_long)) => {
    if is_long { word.repeat(2000) } else { word }
  }))

  shown = section("Title", rows).lines().filter(line => line.starts_with("  "))
  expect shown.map(line => line.words().list().join(" ")) == rows.map(row => row.join(" "))
  expect shown.all(line => line.count(" ") < 1000)
}
