// The claims end at the rows that `section` is given, so these tests go on from there.

type Word = Text where not it.is_empty() and it.bytes.all(byte => byte is '!'..='~')

test "a section shows every cell of every row, whole and in order" (pairs: List<(Word, Word)>) {
  rows: List<List<Text>> = pairs.map(((first, second)) => [first, second])
  shown = section("Title", rows).lines().filter(line => line.starts_with("  "))
  expect shown.map(line => line.words().list().join(" ")) == rows.map(row => row.join(" "))
}

test "a long cell isn't cut short" {
  name = "block/".repeat(1000)
  expect section("Title", [[name, "v1"]]) == "\nTitle (1)\n  {name}  v1\n"
}

test "a line break in a cell can't pass for another row" {
  expect section("Title", [["a", "v1{each("\n", "\r\n")}b  v1"]]).lines().size == 3
}
