const attempt = Attempt { run: "r", number: 2, test_name: "smoke", model: "m", status: :passed }

fn checksum(digit: Str) -> Checksum { Checksum(digit.repeat(64)) }

// Each word is a row for the attempt: "-" if it's partial, or else the digit of its checksum.
fn state_after(rows: Str) -> State {
  listed = rows.words().map(row => {
    Upload { run: "r", attempt: 2, sha256: if row == "-" { none } else { checksum(row) } }
  })

  Uploads.of(listed).state_of(attempt)
}

test "complete beats partial, and two checksums conflict, whatever the order" {
  expect state_after("") == :absent
  expect state_after(each("-", "- -")) == :partial
  expect state_after(each("a", "a -", "- a", "a - a")) == :complete(checksum("a"))
  expect state_after(each("a b", "b a", "a b a", "a b -", "a - b")) == :conflicting
}

test "the upload of another run or an earlier attempt isn't this attempt's" {
  other = each(Upload { run: "r", attempt: 1 }, Upload { run: "s", attempt: 2 })
  expect Uploads.of([Upload { ..other, sha256: checksum("a") }]).state_of(attempt) == :absent
}
