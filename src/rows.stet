// Reads the rows of a CSV file by column name, and says on which line a mistake is.

import csv
import system
import time
import ./spans { Span }

pub data BadRow { line: Int, problem: LogLine }

type Header { line: Int, names: List<Text>, repeated: List<Text> }

// The cells of one row, with one for each name in the header.
pub type Cells { pub readonly line: Int, header: read Header, texts: [Text] }

// Column names may be in any order and any case, and columns that aren't required are let through.
pub fn for_each<E>(text: Str, required: [Str], handle: fn(Cells) fails E) {
  // Trimming around quotes makes a copy of the file, which one without quotes is spared.
  has_quotes = text.has('"')
  leniency = csv.Leniency { trim_around_quotes: true }
  trimmed: Text = if has_quotes { csv.repair(text, ',', leniency) } else { "" }
  strict = if has_quotes { trimmed[..] } else { text }
  ditto_line = find_ditto_line(strict)
  var reader = csv.reader(strict, ',')
  header = read_header(edit reader, ditto_line)
  for name in required {
    if not header.names.any(found => found == name) {
      fail BadRow { line: header.line, problem: "there's no column named {name}" }
    }
  }

  while next_filled_row(edit reader, ditto_line) {
    if reader.row.size != header.names.size {
      fail BadRow {
        line: reader.line,
        problem: "a row has a different number of cells than the header",
      }
    }

    handle(Cells { line: reader.line, header, texts: reader.row })
  }
}

fn read_header(edit reader: csv.Reader, ditto_line: Int?) -> Header {
  if not next_filled_row(edit reader, ditto_line) {
    return Header { line: 1, names: [], repeated: [] }
  }

  names = reader.row.map(name => name.trim().lower_ascii())
  var seen = Set<Text>(), repeated = Set<Text>()
  for name in names {
    if seen.has(name) { repeated.add(name) } else { seen.add(name) }
  }

  Header { line: reader.line, names, repeated: repeated.keys() }
}

// An empty row may have any number of cells. Spreadsheets save many, and a line of spaces has one.
fn next_filled_row(edit reader: csv.Reader, ditto_line: Int?) -> Bool {
  while next_row(edit reader, ditto_line) {
    if reader.row.any(text => not text.is_blank()) { return true }
  }

  false
}

// A ditto mark is only refused once the reader has passed its line, so an earlier mistake comes
// first.
fn next_row(edit reader: csv.Reader, ditto_line: Int?) -> Bool {
  has_row = reader.next() catch e {
    if ditto_line is some(line) and line < e.line { fail ditto_mark(line) }
    fail from_parse_error(e)
  }

  if ditto_line is some(line) and line < reader.line + reader.row.sum(text => text.count("\n")) {
    fail ditto_mark(line)
  }

  has_row
}

// Finds the first quote that looks like a whole cell, but opens one with a line break in it. Two
// ditto marks do that, and hide all that's between them.
fn find_ditto_line(text: Str) -> Int? {
  var rest = text
  loop {
    opened = try rest.cut('"').1
    end = try find_closing_quote(opened)
    if opened[..end].cut('\n') is (first_line, some(_)) and first_line.cut(',').0.is_blank() {
      return text[..text.size - opened.size].count("\n") + 1
    }

    rest = opened[end + 1..]
  }
}

// A doubled quote is part of the cell.
fn find_closing_quote(text: [u8]) -> Int? {
  var at = try text.find('"')
  while text[at + 1..].starts_with("\"") { at += 2 + try text[at + 2..].find('"') }
  at
}

fn ditto_mark(line: Int) -> BadRow {
  BadRow {
    line,
    problem: "a lone quote, such as a ditto mark, runs this cell on into the next line",
  }
}

fn from_parse_error(e: csv.ParseError) -> BadRow {
  BadRow { line: e.line, problem: system.unquoted_line("{e.kind.message()}") }
}

// A column that the file doesn't have reads as empty. A name may only be repeated if it's never
// read.
pub fn cell(row: Cells, column: Str) -> Str {
  if row.header.repeated.any(name => name == column) {
    fail BadRow { line: row.header.line, problem: "two columns are named {column}" }
  }

  position = row.header.names.find_where(name => name == column) else return ""
  row.texts[position].trim()
}

pub fn filled_cell(row: Cells, column: Str) -> Str {
  text = cell(row, column)
  if text.is_empty() {
    fail BadRow { line: row.line, problem: "the {column} cell is empty" }
  }

  text
}

// A time needs its offset, since a local time is ambiguous on the night that the clocks go back.
pub fn time_cell(row: Cells, column: Str) -> (Moment, time.Offset) {
  text = filled_cell(row, column)
  (timestamp, offset) = time.Timestamp.parse_zoned(text) catch _ {
    fail BadRow {
      line: row.line,
      problem: "the {column} cell needs a time with a UTC offset, such as 2026-03-02T14:05:00-06:00",
    }
  }

  (timestamp.moment(), offset)
}

pub fn span_cells(row: Cells, from_column: Str, to_column: Str) -> Span {
  (from, offset) = time_cell(row, from_column)
  (to, _) = time_cell(row, to_column)
  if to < from {
    fail BadRow { line: row.line, problem: "it ends before it starts" }
  }

  Span { from, to, offset }
}
