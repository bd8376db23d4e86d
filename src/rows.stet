// Reads the rows of a CSV file by column name, and says on which line a mistake is.

import csv
import system

pub data BadRow { line: Int, problem: LogLine }

// Column names may be in any order and any case, and columns that aren't required are let through.
pub fn for_each<E>(text: Str, required: [Str], handle: fn(csv.Reader) fails E) {
  var row = open(text) catch e { fail from_parse_error(e) }
  for name in required {
    if not row.names.any(found => found == name) {
      fail BadRow { line: row.line, problem: "there's no column named {name}" }
    }
  }

  while (row.next() catch e { fail from_parse_error(e) }) {
    // Spreadsheets save rows of empty cells below the data.
    if row.row.any(text_of_cell => not text_of_cell.is_blank()) { handle(row) }
  }
}

fn open(text: Str) -> csv.Reader {
  var reader = csv.named_reader(text, ',')
  reader.rename_columns(name => name.trim().lower_ascii())
  reader
}

fn from_parse_error(e: csv.ParseError) -> BadRow {
  BadRow { line: e.line, problem: system.unquoted_line("{e.kind.message()}") }
}

// A column that the file doesn't have reads as empty.
pub fn cell(row: csv.Reader, column: Str) -> Str { (row.get(column) else "").trim() }

pub fn filled_cell(row: csv.Reader, column: Str) -> Str {
  text = cell(row, column)
  if text.is_empty() {
    fail BadRow { line: row.line, problem: "the {column} cell is empty" }
  }

  text
}
