// A slow model of --check-log, from the words in README.md. It calls none of the program's code.

import ./made_up { Cut, Report, Storm }
import ./model { Aside, Finding }

// The transformers behind one fuse that are against an operation, and the record that's shown.
pub data Line { fuse: Int, transformers: Int, meter: Int, report: Report }

pub data LogCheck { cut: Cut, against: Int, in_favor: Int, lines: List<Line> }

fn is_behind(storm: Storm, place: Int, fuse: Int) -> Bool {
  place == fuse or (storm.upstream[place] is some(feeder) and is_behind(storm, feeder, fuse))
}

fn is_near(storm: Storm, outage: Report, cut: Cut) -> Bool {
  max(outage.from, cut.from) - min(outage.to, cut.to) <= storm.error
}

// Each record that counts, with its meter.
fn counted_records(storm: Storm) -> List<(Int, Report)> {
  var counted = List<(Int, Report)>()
  for meter in 0..storm.drawn_on.size {
    found = model.finding(storm, meter)
    unended = storm.rows.filter(row => row.meter == meter and row.report.is_off and not row.has_end)
    set_aside =
      found.set_aside.filter(aside => aside.reason is not :before_start | :no_end | :contradicted)
    for report in found.usable + set_aside.map(aside => aside.report) {
      goes_on = report.is_off and unended.any(row => report.from < row.report.from <= report.to)
      if not goes_on { counted.push((meter, report)) }
    }
  }

  counted
}

fn count(storm: Storm, counted: [(Int, Report)], cut: Cut) -> LogCheck {
  var in_favor = Set<Int>(), against = List<(Int, Report)>()
  for (meter, report) in counted {
    drawn = storm.fuse_of[storm.drawn_on[meter]]
    agrees = model.agrees(storm.cuts_at(drawn), report, storm.error)
    is_stray_outage = report.is_off and not agrees and not model.is_brief(storm, report)
    if not is_behind(storm, drawn, cut.fuse) {
      distance = max((report.from - cut.from).abs(), (report.to - cut.to).abs())
      if is_stray_outage and distance <= storm.error { against.push((meter, report)) }
    } else if not report.is_off {
      if not model.allows(report, cut, storm.error) { against.push((meter, report)) }
    } else if is_near(storm, report, cut) {
      spans_it = report.from <= cut.from + storm.error and report.to >= cut.to - storm.error
      if agrees and spans_it { in_favor.add(storm.drawn_on[meter]) }
      if is_stray_outage { against.push((meter, report)) }
    }
  }

  against.retain(((meter, _)) => not in_favor.has(storm.drawn_on[meter]))
  against.sort_by(((meter, report)) => (not report.is_off, meter, report.from, report.to))

  var lines = List<Line>()
  for fuse in 0..made_up.fuse_count {
    here = against.filter(((meter, _)) => storm.fuse_of[storm.drawn_on[meter]] == fuse)
    transformers = Set.of(here.map(((meter, _)) => storm.drawn_on[meter])).size
    if here.first() is some((meter, report)) {
      lines.push(Line { fuse, transformers, meter, report })
    }
  }

  LogCheck { cut, against: lines.sum(line => line.transformers), in_favor: in_favor.size, lines }
}

pub fn log_checks(whole: Storm) -> List<LogCheck> {
  storm = whole.remaining()
  counted = counted_records(whole)
  Set.of(storm.cuts)
    .keys()
    .sorted()
    .filter(cut => not storm.confirmed.has(cut))
    .map(cut => count(storm, counted, cut))
    .filter(check => check.against >= 3 and 3 * check.against > check.in_favor)
}

pub fn undisputed(storm: Storm, checks: [LogCheck]) -> Storm {
  Storm { ..storm, cuts: storm.cuts.filter(cut => checks.all(check => check.cut != cut)) }
}

pub fn finding(whole: Storm, checks: [LogCheck], meter: Int) -> Finding {
  storm = whole.remaining()
  before = model.finding(whole, meter)
  transformer = storm.drawn_on.get(meter) else return before
  drawn = storm.fuse_of[transformer]
  in_dispute = before.usable.filter(report => {
    places = [drawn] + model.places_that_fit(storm, [report])
    report.is_off and checks.any(check => {
      is_near(storm, report, check.cut)
        and places.any(place => is_behind(storm, place, check.cut.fuse))
    })
  })

  usable = before.usable.filter(report => not in_dispute.has(report))
  set_aside = before.set_aside + in_dispute.map(report => Aside { report, reason: :disputed })
  var answer = model.answer_for(undisputed(storm, checks), drawn, usable)
  if before.answer is :elsewhere(_) and answer is not :elsewhere(_) { answer = :waiting }
  Finding { answer, usable, set_aside: model.in_order(set_aside) }
}
