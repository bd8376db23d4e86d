// Reads the rows of a CSV file by column name, and says on which line a mistake is.

import csv
import system
import time
import ./spans { Span }

pub data BadRow { line: Int, problem: LogLine }

// Column names may be in any order and any case, and columns that aren't required are let through.
pub fn for_each<E>(text: Str, required: [Str], handle: fn(csv.Reader) fails E) {
  var row = open(text) catch e { fail from_parse_error(e) }
  for name in required {
    if not row.names.any(found => found == name) {
      fail BadRow { line: row.line, problem: "there's no column named {name}" }
    }
  }

  while (row.next() catch e { fail from_parse_error(e) }) {
    // Spreadsheets save rows of empty cells below the data.
    if row.row.any(text_of_cell => not text_of_cell.is_blank()) { handle(row) }
  }
}

fn open(text: Str) -> csv.Reader {
  var reader = csv.named_reader(text, ',')
  reader.rename_columns(name => name.trim().lower_ascii())
  reader
}

fn from_parse_error(e: csv.ParseError) -> BadRow {
  BadRow { line: e.line, problem: system.unquoted_line("{e.kind.message()}") }
}

// A column that the file doesn't have reads as empty.
pub fn cell(row: csv.Reader, column: Str) -> Str { (row.get(column) else "").trim() }

pub fn filled_cell(row: csv.Reader, column: Str) -> Str {
  text = cell(row, column)
  if text.is_empty() {
    fail BadRow { line: row.line, problem: "the {column} cell is empty" }
  }

  text
}

// A time needs its offset, since a local time is ambiguous on the night that the clocks go back.
pub fn time_cell(row: csv.Reader, column: Str) -> (Moment, time.Offset) {
  text = filled_cell(row, column)
  (timestamp, offset) = time.Timestamp.parse_zoned(text) catch _ {
    fail BadRow {
      line: row.line,
      problem: "the {column} cell needs a time with a UTC offset, such as 2026-03-02T14:05:00-06:00",
    }
  }

  (timestamp.moment(), offset)
}

pub fn span_cells(row: csv.Reader, from_column: Str, to_column: Str) -> Span {
  (from, offset) = time_cell(row, from_column)
  (to, _) = time_cell(row, to_column)
  if to < from {
    fail BadRow { line: row.line, problem: "it ends before it starts" }
  }

  Span { from, to, offset }
}
