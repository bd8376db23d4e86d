// A slow model of the rules in README.md and NOTES.md. It calls none of the program's code.

import ./made_up { Cut, Report, Storm, fuse_count }
import ./records { Reason }

pub type Answer = unchecked | consistent | elsewhere(transformers: List<Int>) | waiting
pub data Aside { report: Report, reason: Reason }

// The lists are sorted.
pub data Finding { answer: Answer, usable: List<Report>, set_aside: List<Aside> }

pub fn in_order(set_aside: [Aside]) -> List<Aside> {
  set_aside.sorted_by(aside => (aside.report, Int(aside.reason)))
}

// Whether some error of the meter's clock would put from..to clear of the cut.
fn could_miss(from: Int, to: Int, cut: Cut, error: Int) -> Bool {
  for shift in -error..=error {
    if to + shift <= cut.from or cut.to <= from + shift { return true }
  }

  false
}

// Whether the meter needn't have had power during the cut.
pub fn allows(report: Report, cut: Cut, error: Int) -> Bool {
  if not report.is_off { return could_miss(report.from, report.to, cut, error) }
  could_miss(report.from, report.from, cut, error) and could_miss(report.to, report.to, cut, error)
}

pub fn agrees(cuts: [Cut], report: Report, error: Int) -> Bool {
  if not cuts.all(cut => allows(report, cut, error)) { return false }
  if not report.is_off { return true }

  for tick in report.from..report.to {
    if not cuts.any(cut => cut.from - error <= tick < cut.to + error) { return false }
  }

  cuts.any(cut => (cut.from - report.from).abs() <= error)
    and cuts.any(cut => (cut.to - report.to).abs() <= error)
}

pub fn places_that_fit(storm: Storm, reports: [Report]) -> List<Int> {
  List.filled_by(fuse_count, place => Int(place)).filter(place => {
    cuts = storm.cuts_at(place)
    reports.all(report => agrees(cuts, report, storm.error))
  })
}

// An `off` row runs on to any other that starts within a second, unless an `on` row is in between.
fn join_outages(storm: Storm, ended: [Report], unended: [Report]) -> List<Report> {
  rows = ended + unended
  var dark = List<(Int, Int)>()
  for row in ended.filter(report => report.is_off) {
    dark.push((row.from, row.to))
    for next in rows.filter(
      report => report.is_off and 0 < report.from - row.to <= storm.second()
    ) {
      if not rows.any(other => not other.is_off and overlaps(other, row.to, next.from)) {
        dark.push((row.from, next.from))
      }
    }
  }

  first = dark.map(((from, _)) => from).min() else return []
  last = dark.map(((_, to)) => to).max() else return []
  made_up.stretches(dark, first, last).filter(found => found.is_off)
}

// Joining mustn't rule out an operation that the two rows allow when they're apart.
fn join_power(storm: Storm, sorted: [Report]) -> List<Report> {
  [first, second, ..] = sorted else return copy sorted
  both = Report { ..first, to: max(first.to, second.to) }
  is_harmless = storm.cuts.all(cut => {
    allows(both, cut, storm.error)
      == (allows(first, cut, storm.error) and allows(second, cut, storm.error))
  })

  if second.from <= first.to and is_harmless { return join_power(storm, [both] + sorted[2..]) }
  [first] + join_power(storm, sorted[1..])
}

fn overlaps(report: Report, from: Int, to: Int) -> Bool { report.from < to and from < report.to }

pub fn is_brief(storm: Storm, outage: Report) -> Bool { outage.to - outage.from <= 2 * storm.error }

pub fn answer_for(storm: Storm, drawn: Int, usable: [Report]) -> Answer {
  if usable.is_empty() { return :unchecked }
  fitting = places_that_fit(storm, usable)
  if fitting.has(drawn) { return :consistent }
  transformers = List.filled_by(storm.fuse_of.size, number => Int(number))
  :elsewhere(transformers.filter(number => fitting.has(storm.fuse_of[number])))
}

pub fn finding(whole: Storm, meter: Int) -> Finding {
  storm = whole.remaining()
  var ended = List<Report>(), unended = List<Report>()
  var usable = List<Report>(), set_aside = List<Aside>()
  for row in storm.rows.filter(row => row.meter == meter) {
    if meter == storm.drawn_on.size {
      set_aside.push(Aside { report: row.report, reason: :not_on_map })
    } else if not row.has_end {
      unended.push(row.report)
      set_aside.push(Aside { report: row.report, reason: :no_end })
    } else {
      ended.push(row.report)
    }
  }

  if ended.is_empty() {
    return Finding { answer: :unchecked, usable, set_aside: in_order(set_aside) }
  }

  drawn = storm.fuse_of[storm.drawn_on[meter]]
  outages = join_outages(storm, ended, unended)
  powered = ended.filter(report => not report.is_off)

  // A row with no end speaks for the moment that it starts.
  said_off = outages + unended.filter(report => report.is_off)
  said_on = powered + unended.filter(report => not report.is_off)

  for report in outages {
    if storm.since is some(since) and report.from < since {
      set_aside.push(Aside { report, reason: :before_start })
    } else if said_on.any(row => overlaps(report, row.from, row.to)) {
      set_aside.push(Aside { report, reason: :contradicted })
    } else if is_brief(storm, report) {
      set_aside.push(Aside { report, reason: :too_brief })
    } else if places_that_fit(storm, [report]).is_empty() {
      set_aside.push(Aside { report, reason: :unpaired })
    } else if unended.any(row => row.is_off and report.from < row.from <= report.to) {
      set_aside.push(Aside { report, reason: :no_end })
    } else if places_that_fit(whole, [report])
        .any(place => not agrees(storm.cuts_at(place), report, storm.error)) {
      set_aside.push(Aside { report, reason: :before_start })
    } else {
      usable.push(report)
    }
  }

  spoiled = outages.filter(outage => not usable.has(outage) and not is_brief(storm, outage))
  went_dark = unended.filter(row => row.is_off and outages.all(outage => outage.from != row.from))
  mistimed = storm.cuts_at(drawn).filter(cut => {
    spoiled.any(outage => overlaps(outage, cut.from, cut.to))
      or went_dark.any(row => cut.from - storm.error <= row.from < cut.to)
  })

  var usable_power = List<Report>()
  for report in powered.sorted() {
    if storm.since is some(since) and report.to <= since {
      set_aside.push(Aside { report, reason: :before_start })
    } else if said_off.any(outage => overlaps(report, outage.from, outage.to)) {
      set_aside.push(Aside { report, reason: :contradicted })
    } else if not agrees(mistimed, report, storm.error) {
      set_aside.push(Aside { report, reason: :mistimed })
    } else {
      usable_power.push(report)
    }
  }

  usable.append(join_power(storm, usable_power))
  answer = answer_for(storm, drawn, usable)
  Finding { answer, usable: usable.sorted(), set_aside: in_order(set_aside) }
}
