// The survey of made-up storms, checked against what really happened and against the slow model.

import random
import ./agreement { Record }
import ./diagnosis { Survey }
import ./disputes { Dispute }
import ./field_check { Findings, Settings }
import ./log_file
import ./log_model { LogCheck, Line }
import ./made_up { Cut, Report, Storm, meter_count }
import ./model { Answer, Aside, Finding }
import ./records { Reason, SetAside }
import ./start_time { StartTime }
import ./wiring

fn as_report(record: Record, tick: Duration) -> Report {
  from = (record.span.from - Moment.epoch()) / tick
  Report { is_off: record.power is :off, from, to: (record.span.to - Moment.epoch()) / tick }
}

fn as_asides(set_aside: [SetAside], tick: Duration) -> List<Aside> {
  model.in_order(set_aside.map(aside => Aside {
    report: as_report(aside.record, tick),
    reason: aside.reason,
  }))
}

// What the program finds for each meter, and last for the one that isn't on the map.
fn as_findings(survey: Survey, tick: Duration) -> List<Finding> {
  on_map = survey.meters.items.map(found => {
    answer: Answer = match found.verdict {
      :unchecked => :unchecked
      :consistent => :consistent
      :waiting => :waiting
      :elsewhere(ids) => :elsewhere(ids.map(id => Int(id)))
    }

    usable = found.usable.map(record => as_report(record, tick)).sorted()
    Finding { answer, usable, set_aside: as_asides(found.set_aside, tick) }
  })

  on_map + [Finding { answer: :unchecked, usable: [], set_aside: as_asides(survey.strays, tick) }]
}

fn run_program(storm: Storm, check_log: Bool) -> Findings {
  map = wiring.read(storm.map_text())
  file = log_file.read(storm.log_text(), map, reads_confirmed: check_log)
  field_check.run(map, file, records.read(storm.records_text(), map), Settings {
    clock_error: storm.error * storm.tick,
    since: storm.since.map(since => StartTime { moment: Moment.epoch() + since * storm.tick }),
    check_log,
  })
}

fn program_findings(storm: Storm) -> List<Finding> {
  as_findings(run_program(storm, check_log: false).survey, storm.tick)
}

test "a correctly drawn meter is never listed, and a listed one's real transformer is named" {
  set_time_limit(120s)
  var rng = random.new(1), listed = 0
  for _ in 0..2000 {
    (storm, really_on) = made_up.honest_storm(edit rng)
    findings = program_findings(storm)
    for meter, real in really_on {
      if findings[meter].answer is :elsewhere(candidates) {
        expect real != storm.drawn_on[meter] and candidates.has(real)
        listed += 1
      }

      expect findings[meter] == model.finding(storm, meter)
    }
  }

  expect listed > 600
}

test "that holds for outages that are split too, if the clock error has a second to spare" {
  set_time_limit(120s)
  tick = each(1s, 500ms)
  var rng = random.new(4), listed = 0
  for _ in 0..1000 {
    (whole, really_on) = made_up.honest_storm(edit rng, tick)
    storm = Storm { ..whole.with_outages_split(edit rng), error: whole.error + whole.second() }
    findings = program_findings(storm)
    for meter, real in really_on {
      if findings[meter].answer is :elsewhere(candidates) {
        expect real != storm.drawn_on[meter] and candidates.has(real)
        listed += 1
      }
    }
  }

  expect listed > 200
}

test "splitting an outage's rows, with up to a second missing, changes nothing that's found" {
  set_time_limit(120s)
  tick = each(1s, 500ms)
  var rng = random.new(5)
  for _ in 0..1000 {
    storm = made_up.wild_storm(edit rng, tick)
    split = storm.with_outages_split(edit rng)

    // The rows of a meter that isn't on the map are never joined.
    expect program_findings(split)[..meter_count] == program_findings(storm)[..meter_count]
  }
}

test "the survey matches the model, even for a meter that was moved or has a bad clock" {
  set_time_limit(120s)
  tick = each(1m, 1s, 500ms)
  var rng = random.new(2), with_none = 0, with_one = 0, with_several = 0
  var reasons = List<Reason>()
  for _ in 0..2000 {
    storm = made_up.wild_storm(edit rng, tick)
    for meter, found in program_findings(storm) {
      expect found == model.finding(storm, meter)
      reasons.append(found.set_aside.map(aside => aside.reason))
      :elsewhere(candidates) = found.answer else continue
      match candidates.size {
        0 => with_none += 1
        1 => with_one += 1
        else => with_several += 1
      }
    }
  }

  expect with_none > 100 and with_one > 100 and with_several > 100
  for reason in Reason.all.filter(reason => reason is not :before_start | :disputed) {
    expect reasons.count(given => given == reason) > 20
  }
}

fn as_log_check(dispute: Dispute, tick: Duration) -> LogCheck {
  Dispute { operation, tally } = dispute
  open = as_report(Record { power: :off, span: operation.open }, tick)
  lines = tally.objections.map((fuse, objection) => Line {
    fuse: Int(fuse),
    transformers: objection.transformers,
    meter: Int(objection.example.meter),
    report: as_report(objection.example.record, tick),
  })

  LogCheck {
    cut: Cut { fuse: Int(operation.fuse), from: open.from, to: open.to },
    against: tally.against,
    in_favor: tally.in_favor,
    lines: lines.sorted_by(line => line.fuse),
  }
}

// What the program finds with --check-log.
fn checked_findings(storm: Storm) -> (List<LogCheck>, List<Finding>) {
  found = run_program(storm, check_log: true)
  checked = found.checked else panic("the log wasn't checked")
  checks = checked.disputes.map(dispute => as_log_check(dispute, storm.tick))
  (checks, as_findings(found.survey, storm.tick))
}

test "the disputed operations, and the survey without them, match the model" {
  set_time_limit(120s)
  tick = each(1m, 500ms)
  var rng = random.new(6), disputed = 0, set_aside = 0
  for _ in 0..1000 {
    storm = made_up.mislogged_storm(edit rng, tick)
    (checks, findings) = checked_findings(storm)
    expect checks == log_model.log_checks(storm)
    disputed += checks.size
    for meter, found in findings {
      expect found == log_model.finding(storm, checks, meter)
      set_aside += found.set_aside.count(aside => aside.reason is :disputed)
    }
  }

  expect disputed > 300 and set_aside > 1000
}

test "checking the log lists nobody new and drops no candidate, and those that it spares wait" {
  set_time_limit(120s)
  var rng = random.new(7), waiting = 0, widened = 0, untouched = 0
  for _ in 0..1000 {
    storm = made_up.mislogged_storm(edit rng)
    (checks, findings) = checked_findings(storm)
    for meter, before in program_findings(storm) {
      match (before.answer, findings[meter].answer) {
        (:elsewhere(had), :elsewhere(has)) => {
          expect had.all(candidate => has.has(candidate))
          if has.size > had.size { widened += 1 }
        }
        (:elsewhere(_), after) => {
          expect after is :waiting
          waiting += 1
        }
        (_, after) => expect after is :consistent | :unchecked
      }

      if checks.is_empty() {
        expect findings[meter] == before
        untouched += 1
      }
    }
  }

  expect waiting > 1000 and widened > 100 and untouched > 1000
}

test "splitting an outage's rows changes nothing that checking the log finds either" {
  set_time_limit(120s)
  var rng = random.new(8)
  for _ in 0..500 {
    storm = made_up.mislogged_storm(edit rng, 500ms)
    (checks, findings) = checked_findings(storm)
    (split_checks, split_findings) = checked_findings(storm.with_outages_split(edit rng))
    on_map = storm.drawn_on.size
    expect split_checks == checks and split_findings[..on_map] == findings[..on_map]
  }
}

test "the survey from a start time matches the model" {
  set_time_limit(120s)
  tick = each(1m, 500ms)
  var rng = random.new(10), listed = 0, reasons = List<Reason>()
  for _ in 0..2000 {
    storm = made_up.wild_storm(edit rng, tick).with_start(edit rng)
    for meter, found in program_findings(storm) {
      expect found == model.finding(storm, meter)
      reasons.append(found.set_aside.map(aside => aside.reason))
      if found.answer is :elsewhere(_) { listed += 1 }
    }
  }

  expect listed > 500
  for reason in Reason.all.filter(reason => reason is not :disputed) {
    expect reasons.count(given => given == reason) > 20
  }
}

test "so do the disputed operations from a start time, and the survey without them" {
  set_time_limit(120s)
  var rng = random.new(11), disputed = 0
  for _ in 0..1000 {
    storm = made_up.mislogged_storm(edit rng).with_start(edit rng)
    (checks, findings) = checked_findings(storm)
    expect checks == log_model.log_checks(storm)
    disputed += checks.size
    for meter, found in findings { expect found == log_model.finding(storm, checks, meter) }
  }

  expect disputed > 100
}

test "splitting an outage's rows changes nothing, even if the start time is between the pieces" {
  set_time_limit(120s)
  var rng = random.new(12)
  for _ in 0..1000 {
    storm = made_up.wild_storm(edit rng, 500ms).with_start(edit rng)
    split = storm.with_outages_split(edit rng)
    expect program_findings(split)[..meter_count] == program_findings(storm)[..meter_count]
  }
}

test "a start time just after a fuse opened lists no good home, and loses no real transformer" {
  set_time_limit(120s)
  var rng = random.new(13), listed = 0, spared = 0
  for _ in 0..2000 {
    (whole, really_on) = made_up.honest_storm(edit rng, meters: 8)
    for since in whole.cuts.map(cut => cut.from + 1) {
      storm = Storm { ..whole, since }
      findings = program_findings(storm)
      for meter, real in really_on {
        found = findings[meter]
        expect found == model.finding(storm, meter)
        spared += found.set_aside.count(aside => {
          aside.reason is :before_start and aside.report.is_off and aside.report.from >= since
        })

        :elsewhere(candidates) = found.answer else continue
        expect real != storm.drawn_on[meter] and candidates.has(real)
        listed += 1
      }
    }
  }

  expect listed > 2000 and spared > 10
}

// Rule 11.
test "a listed meter is still listed once all that began before the start time is deleted" {
  set_time_limit(120s)
  var rng = random.new(16), listed = 0
  for _ in 0..2000 {
    storm = made_up.wild_storm(edit rng).with_start(edit rng)
    since = storm.since else panic("it was given a start time")
    findings = program_findings(storm)
    var trimmed = storm.remaining()
    trimmed.rows.retain(row => {
      not (row.report.is_off and findings[row.meter].set_aside.any(aside => {
        Report { from, to, is_off } = aside.report
        is_off and from < since and from <= row.report.from <= to
      }))
    })

    for meter, after in program_findings(trimmed) {
      if findings[meter].answer is not :elsewhere(_) { continue }
      expect after.answer is :elsewhere(_)
      listed += 1
    }
  }

  expect listed > 500
}
