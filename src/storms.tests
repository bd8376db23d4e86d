// Made-up networks and storms, checked against what really happened and against a slow model.
// Times are whole minutes, and fuse n feeds the transformer Tn. The truth and the model call none
// of the program's code.

import random
import ./agreement { Record }
import ./diagnosis
import ./fuse_log
import ./records
import ./samples { cells, off, on, records_text }
import ./wiring

const fuse_count = 6
const last_minute = 120

data Cut { fuse: Int, from: Int, to: Int }
data Storm { upstream: List<Int?>, cuts: List<Cut>, error: Int, drawn: Int }
data Report { is_off: Bool, from: Int, to: Int }
type Answer = unchecked | consistent | elsewhere(List<Text>)

fn make_storm(edit rng: random.Rng) -> Storm {
  var upstream = List<Int?>(), cuts = List<Cut>()
  for fuse in 0..fuse_count {
    feeder = rng.below(fuse + 1)
    upstream.push(if feeder == fuse { none } else { feeder })
  }

  for _ in 0..rng.below(9) {
    from = 10 + rng.below(70)
    cuts.push(Cut { fuse: rng.below(fuse_count), from, to: from + 1 + rng.below(25) })
  }

  Storm { upstream, cuts, error: rng.below(4), drawn: rng.below(fuse_count) }
}

fn Storm.cuts_at(self, place: Int) -> List<Cut> {
  own = @cuts.filter(cut => cut.fuse == place)
  if @upstream[place] is some(feeder) { own + @cuts_at(feeder) } else { own }
}

// What a meter at this place goes through, from one change of power to the next.
fn Storm.truth_at(self, place: Int) -> List<Report> {
  var stretches = List<Report>()
  cuts = @cuts_at(place)
  for minute in 0..last_minute {
    is_off = cuts.any(cut => cut.from <= minute < cut.to)
    if edit stretches.last() is some(last) and last.is_off == is_off {
      last.to = minute + 1
    } else {
      stretches.push(Report { is_off, from: minute, to: minute + 1 })
    }
  }

  stretches
}

// Shifts the truth by a clock error, and forgets about a third of it.
fn remember(edit rng: random.Rng, truth: [Report], shift: Int) -> List<Report> {
  truth.filter(_ => rng.below(3) > 0).map(it_was => {
    Report { ..it_was, from: it_was.from + shift, to: it_was.to + shift }
  })
}

fn program_answer(storm: Storm, reports: [Report]) -> Answer {
  var map_text = "kind,id,fed_by\nmeter,M,T{storm.drawn}\n", log_text = "fuse,opened,closed\n"
  for fuse, upstream in storm.upstream {
    feeder = if upstream is some(number) { "F{number}" } else { "" }
    map_text.add("fuse,F{fuse},{feeder}\ntransformer,T{fuse},F{fuse}\n")
  }

  for cut in storm.cuts { log_text.add("F{cut.fuse},{cells(cut.from, cut.to)}\n") }
  rows: List<Record> = reports.map(report => {
    if report.is_off { off(report.from, report.to) } else { on(report.from, report.to) }
  })

  map = wiring.read(map_text)
  reported = records.read(records_text("M", rows.reversed()), map)
  survey = diagnosis.survey(map, fuse_log.read(log_text, map), reported, storm.error * 1m)
  match survey.meters[samples.meter(map, "M")].verdict {
    :unchecked => :unchecked
    :consistent => :consistent
    :elsewhere(ids) => :elsewhere(ids.map(id => copy map.transformers[id].name))
  }
}

// Whether some error of the meter's clock would put from..to clear of the cut.
fn could_miss(from: Int, to: Int, cut: Cut, error: Int) -> Bool {
  for shift in -error..=error {
    if to + shift <= cut.from or cut.to <= from + shift { return true }
  }

  false
}

fn model_agrees(cuts: [Cut], report: Report, error: Int) -> Bool {
  if not report.is_off {
    return cuts.all(cut => could_miss(report.from, report.to, cut, error))
  }

  for minute in report.from..report.to {
    if not cuts.any(cut => cut.from - error <= minute < cut.to + error) { return false }
  }

  cuts.any(cut => (cut.from - report.from).abs() <= error)
    and cuts.any(cut => (cut.to - report.to).abs() <= error)
    and cuts.all(cut => could_miss(report.from, report.from, cut, error))
    and cuts.all(cut => could_miss(report.to, report.to, cut, error))
}

fn model_answer(storm: Storm, reports: [Report]) -> Answer {
  places = List.filled_by(fuse_count, place => place)
  outages = reports.filter(report => report.is_off and report.to - report.from > 2 * storm.error)
  paired = outages.filter(outage => {
    places.any(place => model_agrees(storm.cuts_at(place), outage, storm.error))
  })

  mistimed = storm.cuts_at(storm.drawn).filter(cut => {
    outages.any(outage => not paired.has(outage) and outage.from < cut.to and cut.from < outage.to)
  })

  usable = paired
    + reports.filter(report => not report.is_off and model_agrees(mistimed, report, storm.error))
  fitting = places.filter(place => {
    usable.all(report => model_agrees(storm.cuts_at(place), report, storm.error))
  })

  if usable.is_empty() { return :unchecked }
  if fitting.has(storm.drawn) { :consistent } else { :elsewhere(fitting.map(place => "T{place}")) }
}

test "a correctly drawn meter is never listed, and a listed one's real transformer is named" {
  var rng = random.new(1), listed = 0
  for _ in 0..2000 {
    storm = make_storm(edit rng)
    real = if rng.below(2) == 0 { storm.drawn } else { rng.below(fuse_count) }
    shift = rng.below(2 * storm.error + 1) - storm.error
    reports = remember(edit rng, storm.truth_at(real), shift)
    if program_answer(storm, reports) is :elsewhere(candidates) {
      expect real != storm.drawn and candidates.has("T{real}")
      listed += 1
    }
  }

  expect listed > 200
}

test "the verdicts match the model, even for a meter that was moved or has a bad clock" {
  var rng = random.new(2), with_none = 0, with_one = 0, with_several = 0
  for _ in 0..2000 {
    storm = make_storm(edit rng)
    moved_at = rng.below(last_minute)
    before = storm.truth_at(rng.below(fuse_count)).filter(report => report.to < moved_at)
    after = storm.truth_at(rng.below(fuse_count)).filter(report => report.from > moved_at)
    shift = rng.below(9) - 4
    reports = remember(edit rng, before + after, shift)

    answer = program_answer(storm, reports)
    expect answer == model_answer(storm, reports)
    :elsewhere(candidates) = answer else continue
    match candidates.size {
      0 => with_none += 1
      1 => with_one += 1
      else => with_several += 1
    }
  }

  expect with_none > 20 and with_one > 20 and with_several > 20
}
