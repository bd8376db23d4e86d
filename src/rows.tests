// Returns each row's line and its cells in the columns a and b.
fn read_back(text: Str) -> List<(Int, Text, Text)> {
  var found = List<(Int, Text, Text)>()
  for_each(text, ["a"], row => found.push((row.line, cell(row, "a"), cell(row, "b"))))
  found
}

test "a line of spaces is an empty row" { expect read_back("a,b\n1,2\n \n") == [(2, "1", "2")] }

test "two other columns may have the same name" {
  expect read_back("a,Note,b,note\n1,x,2,y") == [(2, "1", "2")]
}

test "spaces around a quoted cell are ignored" {
  expect read_back("a, b\n1, \"8 Creek Rd, rear\"") == [(2, "1", "8 Creek Rd, rear")]
}
