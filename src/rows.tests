import random { Rng }

// Returns each row's line and its cells in the columns a and b.
fn read_back(text: Str) -> List<(Int, Text, Text)> {
  var found = List<(Int, Text, Text)>()
  for_each(text, ["a"], row => found.push((row.line, cell(row, "a"), cell(row, "b"))))
  found
}

test "a line of spaces is an empty row" { expect read_back("a,b\n1,2\n \n") == [(2, "1", "2")] }

test "two other columns may have the same name" {
  expect read_back("a,Note,b,note\n1,x,2,y") == [(2, "1", "2")]
}

test "spaces around a quoted cell are ignored" {
  expect read_back("a, b\n1, \"8 Creek Rd, rear\"") == [(2, "1", "8 Creek Rd, rear")]
}

test "a file that could be read two ways is still refused" {
  expect read_back(each("a,b,A\n1,2,3", "a,b,b\n1,2,3")) fails BadRow { line: 1, .. }
  expect read_back(each("a,b\n1", "a,b\n1,2,3", "a,b\n1,2,")) fails BadRow { line: 2, .. }
}

test "a ditto mark is refused even if it hides nothing, but a mistake before it comes first" {
  expect read_back(each("a,b\n\"\n\"\n1,2", "a,b\n1,\"\n2,\"ice, wind\"")) fails BadRow {
    line: 2,
    ..,
  }

  expect read_back("a,b\n{each("1", "1,6\" limb")}\n2,\"\n3,\"") fails BadRow { line: 2, .. }
}

test "other stray quotes can still pair up across rows" {
  expect read_back("a,b\n1,\"ice\n2,wind\"") == [(2, "1", "ice\n2,wind")]
}

test "a doubled quote is no ditto mark" {
  expect read_back("a,b\n1,\"\"\",\n6\"\"\nx\"") == [(2, "1", "\",\n6\"\nx")]
}

fn one_of(edit rng: Rng, choices: [Text]) -> Text { choices[rng.below(choices.size)] }

fn untidy_line(edit rng: Rng, cells: [Text]) -> Text {
  spaces: List<Text> = ["", "", " ", "\t "]
  written = cells.map(value => {
    is_quoted = value.has(',') or value.has('"') or value.has('\n') or rng.below(4) == 0
    inner = if is_quoted { "\"" + value.replace("\"", "\"\"") + "\"" } else { copy value }
    one_of(edit rng, spaces) + inner + one_of(edit rng, spaces)
  })

  written.join(",") + one_of(edit rng, ["\n", "\r\n"])
}

test "spaces, other columns and empty rows never change what's read" (seed: u64) {
  var rng = random.new(seed)
  var names: List<Text> = ["a", "B"]
  for _ in 0..rng.below(4) { names.push(one_of(edit rng, ["", "note", "Note"])) }
  rng.shuffle(edit names)
  (some(a), some(b)) = (names.find("a"), names.find("B")) else panic("they were only shuffled")

  var text = one_of(edit rng, ["", "\u{feff}"]), expected = List<(Int, Text, Text)>()
  for position in 0..=rng.below(4) {
    for _ in 0..rng.below(3) {
      empty = List<Text>.filled(rng.below(7), "")
      text.add(untidy_line(edit rng, empty))
    }

    if position == 0 {
      text.add(untidy_line(edit rng, names))
      continue
    }

    cells = names.map(_ => one_of(edit rng, ["7", "é x", "Elm Rd, rear", "12\" pole", "x\n \ny"]))
    expected.push((text.count("\n") + 1, cells[a], cells[b]))
    text.add(untidy_line(edit rng, cells))
  }

  expect read_back(text) == expected
}

// Rule 6. The marks may be in any column, in the header, in rows that are otherwise empty, or next
// to cells that are quoted properly.
test "a file with ditto marks is refused on the line of the first" (seed: u64) {
  var rng = random.new(seed)
  var cells: List<List<Text>> = [["note", "a", "b", "cause"]]
  for _ in 0..rng.between(1, 5) {
    values: List<Text> = if rng.below(4) == 0 {
      [""]
    } else {
      ["7", "", "x, y", "6\" limb", "x\ny"]
    }

    cells.push(List.filled_by(4, _ => one_of(edit rng, values)))
  }

  first = rng.below(cells.size)
  for row in first..cells.size {
    if row == first or rng.below(4) > 0 { cells[row][rng.below(4)] = "DITTO" }
  }

  text = one_of(edit rng, ["", "\u{feff}"]) + cells.map(row => untidy_line(edit rng, row)).join("")

  // A mark is one quote, even where untidy_line chose to quote its cell.
  _ = read_back(text.replace("\"DITTO\"", "DITTO").replace("DITTO", "\"")) catch e {
    expect e.line == text.cut_text("DITTO").0.count("\n") + 1
    return
  }

  panic("it was accepted")
}
