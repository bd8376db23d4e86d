// Runs the real main on made-up storms, reads the list back as a crew would, and compares it with
// the slow model.

import random
import server/scenarios { run_command, write_file }
import ./commands { Files, with_files }
import ./log_model { LogCheck }
import ./made_up { Cut, Report, Storm, meter_name, transformer_name }
import ./model { Finding }
import ./records { Reason }
import ./samples

// A line of the page, with the lines that are indented below it.
data Item { text: Text, below: List<Item> }

fn indent(line: Str) -> Int { line.size - line.trim_start().size }

fn outline(lines: [Str]) -> List<Item> {
  first = lines.first() else return []
  rest = lines[1..]
  end = rest.find_where(line => indent(line) <= indent(first)) else rest.size
  [Item { text: first.trim(), below: outline(rest[..end]) }] + outline(rest[end..])
}

fn texts(items: [Item]) -> List<Text> { items.map(item => copy item.text) }

fn under(items: [Item], heading: Str) -> List<Item> {
  items.filter(item => item.text == heading).flat_map(item => copy item.below)
}

fn record_line(report: Report) -> Text {
  verb = if report.is_off { "Lost" } else { "Had" }
  "{verb} power {samples.span(report.from, report.to).describe()}"
}

fn cut_line(cut: Cut) -> Text {
  "fuse F{cut.fuse} was open {samples.span(cut.from, cut.to).describe()}"
}

fn transformer_line(storm: Storm, number: Int) -> Text {
  "{transformer_name(number)}, behind fuse F{storm.fuse_of[number]}"
}

fn distinct(cuts: [Cut]) -> List<Cut> { Set.of(cuts).keys().sorted() }

// Reads either form of the candidates, and returns a line for each as the short form has it.
fn candidate_lines(items: [Item]) -> List<Text> {
  items.flat_map(item => {
    (fuse, some(start)) = item.text.cut(':') else return [copy item.text] + texts(item.below)
    names = start + texts(item.below).join("")
    names.split(',').map(name => "{name.trim()}, {fuse}")
  })
}

// Rules 2 and 3.
fn check_candidates(storm: Storm, printed: Item, fitting: [Int]) {
  expect printed.text == match fitting.size {
    0 => "No transformer on the map fits all of its records."
    1 => "Only this transformer fits:"
    else => "These {fitting.size} transformers fit equally well:"
  }

  expect candidate_lines(printed.below).sorted()
    == fitting.map(number => transformer_line(storm, number))
}

// At each place that fits the meter, or else just the outage, these are the operations during it
// that weren't inside a longer one.
fn likely_causes(storm: Storm, usable: [Report], outage: Report) -> List<Cut> {
  fitting = model.places_that_fit(storm, usable)
  places = if fitting.is_empty() { model.places_that_fit(storm, [outage]) } else { fitting }
  distinct(places.flat_map(place => {
    during = storm.cuts_at(place)
      .filter(cut => outage.from - storm.error <= cut.from and cut.to <= outage.to + storm.error)
    during.filter(cut => not during.any(other => {
      other.from <= cut.from and cut.to <= other.to and other.to - other.from > cut.to - cut.from
    }))
  }))
}

// For each fuse that the outages allow, apart from the drawn ones, the first operation that the
// meter had power through.
fn other_fuses(storm: Storm, drawn: [Cut], usable: [Report], survived: [Cut]) -> List<Cut> {
  allowed = model.places_that_fit(storm, usable.filter(report => report.is_off))
    .flat_map(place => storm.cuts_at(place))
  cuts = distinct(survived).filter(cut => allowed.has(cut) and not drawn.has(cut))
  cuts.filter(cut => not cuts.any(other => other.fuse == cut.fuse and other < cut))
}

// Each record has every drawn fuse that it contradicts. An outage has operations that were logged
// during it, which between them account for all of it.
fn check_clues(storm: Storm, drawn: [Cut], usable: [Report], printed: [Item], reports: [Report]) {
  expect texts(printed).sorted() == reports.map(record_line).sorted()
  for report in reports {
    lines = texts(under(printed, record_line(report)))
    causes = distinct(storm.cuts).filter(cut => lines.has("when {cut_line(cut)}"))
    contradicted = distinct(drawn).filter(cut => not model.allows(report, cut, storm.error))
    expect lines
      == causes.map(cut => "when {cut_line(cut)}")
        + contradicted.map(cut => "though its drawn {cut_line(cut)}")
    expect if report.is_off { model.agrees(causes, report, storm.error) } else { causes.is_empty() }
    if report.is_off { expect causes == likely_causes(storm, usable, report) }
  }
}

fn check_entry(storm: Storm, findings: [Finding], meter: Int, entry: [Item]) {
  found = findings[meter]
  :elsewhere(fitting) = found.answer else panic("only a listed meter has an entry")
  transformer = storm.drawn_on[meter]
  expect entry[0].text == "Drawn on {transformer_line(storm, transformer)}"
  check_candidates(storm, entry[1], fitting)

  // Rule 5.
  drawn = storm.cuts_at(storm.fuse_of[transformer])
  against = found.usable.filter(report => not model.agrees(drawn, report, storm.error))
  check_clues(storm, drawn, found.usable, under(entry, "Against the map:"), against)
  others = found.usable.filter(report => report.is_off and not against.has(report))
  check_clues(storm, drawn, found.usable, under(entry, "Its other paired outages:"), others)

  unpaired = found.set_aside.filter(aside => aside.reason is :unpaired)
  expect texts(under(entry, "Not used, because they pair with no fuse operation:"))
    == unpaired.map(aside => record_line(aside.report))

  // Rule 1: the list says that it had power only during operations that an `on` record rules out.
  powered = found.usable.filter(report => not report.is_off)
  survived =
    storm.cuts.filter(cut => powered.any(report => not model.allows(report, cut, storm.error)))
  expect texts(under(entry, "Other fuses are ruled out, because it had power while:"))
    == other_fuses(storm, drawn, found.usable, survived).map(cut_line)

  var shared_records = List<Report>()
  for neighbor, drawn_on in storm.drawn_on {
    if drawn_on == transformer { shared_records.extend(findings[neighbor].usable) }
  }

  hint = "Or {transformer_name(transformer)} itself is behind another fuse, with all of its meters."
  expect texts(entry).has(hint) == not model.places_that_fit(storm, shared_records).is_empty()
}

// Rule 6.
fn check_set_aside(findings: [Finding], page: [Item]) {
  all = findings.flat_map(found => copy found.set_aside)
  var counts = List<Text>(), details = List<Text>()
  for reason in Reason.all {
    count = all.count(aside => aside.reason == reason)
    if count > 0 { counts.push("because {reason.text}: {count}") }
  }

  for meter, found in findings {
    for aside in found.set_aside {
      details.push("{meter_name(meter)}: {record_line(aside.report)}: {aside.reason.text}")
    }
  }

  expect page[4].text == "Records set aside: {all.size}" and texts(page[4].below) == counts
  expect texts(under(page, "RECORDS SET ASIDE")).sorted() == details.sorted()
}

fn log_check_lines(check: LogCheck) -> List<Text> {
  ["Transformers against: {check.against}, for: {check.in_favor}"] + check.lines.map(line => {
    example = "{meter_name(line.meter)}: {record_line(line.report)}"
    "{line.transformers} behind fuse F{line.fuse}, such as meter {example}"
  })
}

fn check_page(storm: Storm, page: [Item], is_log_checked: Bool) {
  checks: List<LogCheck> = if is_log_checked { log_model.log_checks(storm) } else { [] }
  meters = List.filled_by(storm.drawn_on.size, meter => Int(meter))
  findings = List.filled_by(meters.size + 1, meter => log_model.finding(storm, checks, meter))
  unchecked = meters.filter(meter => findings[meter].answer is :unchecked)
  waiting = meters.filter(meter => findings[meter].answer is :waiting)
  listed = meters
    .filter(meter => findings[meter].answer is :elsewhere(_))
    .sorted_by(meter => (storm.fuse_of[storm.drawn_on[meter]], storm.drawn_on[meter]))

  var operation_counts = List<Text>()
  if storm.since is some(since) {
    left_out = distinct(storm.cuts).count(cut => cut.from < since)
    operation_counts.push("before the start time: {left_out}")
  }

  var meter_counts: List<Text> = [
    "to check in the field: {listed.size}",
    "with nothing against the map: {meters.size - listed.size - waiting.size - unchecked.size}",
    "unchecked, with no usable records: {unchecked.size}",
  ]

  var headings = listed.map(meter => "[ ] Meter {meter_name(meter)}")
  if is_log_checked {
    operation_counts.push("disputed: {checks.size}")
    meter_counts.insert(1, "waiting on the log: {waiting.size}")
    if not checks.is_empty() { headings.push("LOG CHECKS") }
    headings.append(checks.map(check => "[ ] The log says {cut_line(check.cut)}"))
    headings.push("WAITING METERS")
  }

  expect page[1].text == "Fuse operations: {distinct(storm.cuts).size}"
  expect texts(page[1].below) == operation_counts
  expect texts(under(page, "Meters: {meters.size}")) == meter_counts
  expect texts(page[5..]) == headings + ["UNCHECKED METERS", "RECORDS SET ASIDE"]
  expect texts(under(page, "WAITING METERS")) == waiting.map(meter_name)
  expect texts(under(page, "UNCHECKED METERS")) == unchecked.map(meter_name)
  check_set_aside(findings, page)

  undisputed = log_model.undisputed(storm.remaining(), checks)
  for position, meter in listed {
    check_entry(undisputed, findings, meter, page[5 + position].below)
  }

  for check in checks {
    expect texts(under(page, "[ ] The log says {cut_line(check.cut)}")) == log_check_lines(check)
  }
}

fn printed_page(storm: Storm, is_log_checked: Bool) -> Text {
  write_file("map", storm.map_text())
  write_file("fuses", storm.log_text())
  write_file("meters", storm.records_text())
  option = if is_log_checked { "--check-log" } else { "" }
  since = storm.since.map(minute => "--since {samples.start_at(minute)}") else ""
  result = run_command("map fuses meters --details --clock-error {storm.error}m {option} {since}")
  expect result.exit_code == 0 and result.stderr == ""
  result.stdout
}

// Returns the page.
fn run_and_check(storm: Storm, is_log_checked: Bool) -> Text {
  page = printed_page(storm, is_log_checked)
  var items = outline(page.lines().filter(line => not line.is_empty()))
  if storm.since is some(since) {
    start = items.remove(1)
    expect start == Item { text: "Start time: {samples.span(since, since).describe()}", below: [] }
  }

  check_page(storm, items, is_log_checked)
  page
}

test "the printed list has exactly the model's meters, transformers, records and counts"
    with scenarios {
  set_time_limit(120s)
  with_files(Files {}, () => {
    var rng = random.new(3), pages = ""
    for number in 0..1000 {
      storm = if number % 2 == 0 {
        made_up.wild_storm(edit rng)
      } else {
        made_up.honest_storm(edit rng).0
      }

      pages.add(run_and_check(storm, is_log_checked: false))
    }

    // Each form of an entry was seen often. The last is a list of candidates that was wrapped.
    forms: [Str] = [
      "No transformer", "Only this", "These 12 ", "These 13 ", "itself is", "though its",
      "Its other", "Other fuses", "Not used", ",\n",
    ]

    expect forms.filter(form => pages.count(form) < 10) == []
  })
}

test "so does the list with --check-log, whose evidence has no disputed operation" with scenarios {
  set_time_limit(120s)
  with_files(Files {}, () => {
    var rng = random.new(9), pages = ""
    for _ in 0..300 {
      pages.add(run_and_check(made_up.mislogged_storm(edit rng), is_log_checked: true))
    }

    forms: [Str] = [
      "disputed: 0", "disputed: 2", "may belong", "itself is", "though its", "Other fuses",
    ]
    expect forms.filter(form => pages.count(form) < 10) == []
  })
}

test "so does the list with --since, whose evidence has nothing from before it" with scenarios {
  set_time_limit(120s)
  with_files(Files {}, () => {
    var rng = random.new(14), pages = ""
    for number in 0..400 {
      storm = made_up.mislogged_storm(edit rng).with_start(edit rng)
      pages.add(run_and_check(storm, is_log_checked: number % 2 == 0))
    }

    forms: [Str] = [
      "  before the start time: 0",
      "  before the start time: 2",
      "because it's from before",
      "LOG CHECKS",
      "though its",
      "Other fuses",
      "Not used",
    ]
    expect forms.filter(form => pages.count(form) < 10) == []
  })
}

// Rule 12.
test "a start time just before everything in the files changes nothing but its two lines"
    with scenarios {
  set_time_limit(120s)
  with_files(Files {}, () => {
    var rng = random.new(15)
    for number in 0..400 {
      var storm = made_up.mislogged_storm(edit rng)

      // Without the first rows of power, the earliest thing is often an operation or an outage.
      if rng.below(2) == 0 {
        storm.rows.retain(row => row.report.is_off or row.report.from > 5)
      }

      starts = storm.cuts.map(cut => cut.from) + storm.rows.map(row => row.report.from)
      since = (starts.min() else 0) - 1
      is_log_checked = number % 2 == 0

      var lines = printed_page(storm, is_log_checked).lines().map(line => "{line}\n")
      lines.insert(2, "Start time: {samples.span(since, since).describe()}\n")
      lines.insert(4, "  before the start time: 0\n")
      expect printed_page(Storm { ..storm, since }, is_log_checked) == lines.join("")
    }
  })
}
