// Writes the field check list.

import printf
import time
import ./agreement { ClockError, Record }
import ./diagnosis { Survey, Verdict }
import ./disputes { Dispute, Objection }
import ./evidence { Clue, Evidence }
import ./field_check { Findings }
import ./fuse_operations { Operation }
import ./records { Reason, SetAside }
import ./wiring { MeterId, TransformerId, Wiring }

// A longer list of candidates is written without their locations, several to a line.
const max_located_candidates = 12

// A meter with power all year can rule out every fuse that operated, so the rest are just counted.
const max_other_fuses = 6
const page_width = 100

// Names and locations come from the input, so they mustn't be able to start a line of their own.
fn add_line(edit page: Text, line: Str) { page.add("{printf.replace_control_chars(line)}\n") }

fn located(name: Str, location: Str) -> Text {
  if location.is_empty() { name } else { "{name} ({location})" }
}

fn describe_transformer(map: Wiring, id: TransformerId) -> Text {
  transformer = map.transformers[id]
  "{located(transformer.name, transformer.location)}, behind fuse {map.fuses[transformer.fuse].name}"
}

fn add_summary(edit page: Text, findings: Findings, error: ClockError) {
  Findings { log, checked, survey } = findings
  var listed = 0, waiting = 0, consistent = 0, unchecked = 0
  for meter in survey.meters {
    match meter.verdict {
      :elsewhere(_) => listed += 1
      :waiting => waiting += 1
      :consistent => consistent += 1
      :unchecked => unchecked += 1
    }
  }

  set_aside = survey.set_aside()
  add_line(edit page, "FIELD CHECK LIST")
  add_line(edit page, "")
  if log.start is some(start) { add_line(edit page, "Start time: {start.time.describe()}") }
  left_out = log.start?.left_out.size else 0
  add_line(edit page, "Fuse operations: {log.remaining.operations.size + left_out}")
  if log.start is not none { add_line(edit page, "  before the start time: {left_out}") }
  if checked is some(found) { add_line(edit page, "  disputed: {found.disputes.size}") }
  add_line(edit page, "Clock error allowed: {time.format_duration(error)}")
  add_line(edit page, "Meters: {listed + waiting + consistent + unchecked}")
  add_line(edit page, "  to check in the field: {listed}")
  if checked is not none { add_line(edit page, "  waiting on the log: {waiting}") }
  add_line(edit page, "  with nothing against the map: {consistent}")
  add_line(edit page, "  unchecked, with no usable records: {unchecked}")
  add_line(edit page, "Records set aside: {set_aside.size}")
  for reason in Reason.all {
    count = set_aside.count(aside => aside.reason == reason)
    if count > 0 { add_line(edit page, "  because {reason.text}: {count}") }
  }
}

fn add_candidates_by_fuse(edit page: Text, map: Wiring, candidates: [TransformerId]) {
  by_fuse = candidates.sorted_by(id => map.transformers[id].fuse)
  for group in by_fuse.chunks_by(id => map.transformers[id].fuse) {
    var line = "      behind fuse {map.fuses[map.transformers[group[0]].fuse].name}:"
    for position, id in group {
      name = map.transformers[id].name
      if position > 0 { line.add(",") }
      if position > 0 and line.size + name.size + 2 > page_width {
        add_line(edit page, line)
        line = "       "
      }

      line.add(" {name}")
    }

    add_line(edit page, line)
  }
}

fn add_candidates(edit page: Text, map: Wiring, candidates: [TransformerId]) {
  add_line(edit page, match candidates.size {
    0 => "    No transformer on the map fits all of its records."
    1 => "    Only this transformer fits:"
    else => "    These {candidates.size} transformers fit equally well:"
  })

  if candidates.size > max_located_candidates {
    return add_candidates_by_fuse(edit page, map, candidates)
  }

  for id in candidates { add_line(edit page, "      {describe_transformer(map, id)}") }
}

fn describe_record(record: Record) -> Text {
  match record.power {
    :off => "Lost power {record.span.describe()}"
    :on => "Had power {record.span.describe()}"
  }
}

fn describe_operation(map: Wiring, operation: Operation) -> Text {
  "fuse {map.fuses[operation.fuse].name} was open {operation.open.describe()}"
}

fn add_clues(edit page: Text, map: Wiring, heading: Str, clues: [Clue]) {
  if not clues.is_empty() { add_line(edit page, "    {heading}") }
  for clue in clues {
    add_line(edit page, "      {describe_record(clue.record)}")
    for operation in clue.paired_with {
      add_line(edit page, "        when {describe_operation(map, operation)}")
    }

    for operation in clue.in_spite_of {
      add_line(edit page, "        though its drawn {describe_operation(map, operation)}")
    }
  }
}

fn add_evidence(edit page: Text, map: Wiring, found: Evidence) {
  add_clues(edit page, map, "Against the map:", found.against_map)
  add_clues(edit page, map, "Its other paired outages:", found.other_outages)
  if found.other_fuses.is_empty() { return }

  add_line(edit page, "    Other fuses are ruled out, because it had power while:")
  for operation in found.other_fuses.first_items(max_other_fuses) {
    add_line(edit page, "      {describe_operation(map, operation)}")
  }

  more = found.other_fuses.size - max_other_fuses
  if more > 0 { add_line(edit page, "      and {more} more") }
}

// An unpaired outage near a drawn fuse's operation suggests a wrong time, and not a wrong map.
fn add_unpaired(edit page: Text, set_aside: [SetAside]) {
  unpaired = set_aside.filter(aside => aside.reason is :unpaired)
  if unpaired.is_empty() { return }
  add_line(edit page, "    Not used, because they pair with no fuse operation:")
  for aside in unpaired { add_line(edit page, "      {describe_record(aside.record)}") }
}

fn log_check_entry(map: Wiring, dispute: Dispute) -> Text {
  tally = dispute.tally
  var page = "\n"
  add_line(edit page, "[ ] The log says {describe_operation(map, dispute.operation)}")
  add_line(edit page, "    Transformers against: {tally.against}, for: {tally.in_favor}")
  for fuse in tally.objections.keys().sorted() {
    Objection { transformers, example } = tally.objections[fuse]
    shown = "meter {map.meters[example.meter].name}: {describe_record(example.record)}"
    add_line(edit page, "    {transformers} behind fuse {map.fuses[fuse].name}, such as {shown}")
  }

  page
}

// Passes on one entry at a time, since bad input can put nearly every meter on the list.
pub fn write<E>(map: Wiring, findings: Findings, error: ClockError, emit: fn(Str) fails E) {
  survey = findings.survey
  log = findings.used_log()
  var page = ""
  add_summary(edit page, findings, error)
  emit(page)

  // Meters that are drawn near each other are listed together, so that one trip can cover them.
  ids = map.meters_by_transformer()
  for neighbors in ids.chunks_by(id => map.meters[id].drawn_on) {
    if not neighbors.any(id => survey.meters[id].verdict is :elsewhere(_)) { continue }
    could_be_together = survey.could_be_together(log, neighbors, error)
    for id in neighbors {
      found = survey.meters[id]
      :elsewhere(candidates) = found.verdict else continue
      meter = map.meters[id]
      drawn = map.transformers[meter.drawn_on]
      page = "\n"
      add_line(edit page, "[ ] Meter {located(meter.name, meter.location)}")
      add_line(edit page, "    Drawn on {describe_transformer(map, meter.drawn_on)}")
      add_candidates(edit page, map, candidates)
      if could_be_together {
        add_line(
          edit page,
          "    Or {drawn.name} itself is behind another fuse, with all of its meters.",
        )
      }

      add_evidence(edit page, map, evidence.gather(map, log, drawn.fuse, found.usable, error))
      add_unpaired(edit page, found.set_aside)
      emit(page)
    }
  }

  checks = findings.checked?.disputes else return
  if not checks.is_empty() { emit("\nLOG CHECKS\n") }
  for dispute in checks { emit(log_check_entry(map, dispute)) }
}

fn add_meters(edit page: Text, map: Wiring, survey: Survey, heading: Str, verdict: Verdict) {
  page.add("\n{heading}\n")
  for id: MeterId, meter in map.meters {
    if survey.meters[id].verdict == verdict {
      add_line(edit page, "  {located(meter.name, meter.location)}")
    }
  }
}

// Names the meters and the records that the summary only counts.
pub fn write_details(map: Wiring, findings: Findings) -> Text {
  survey = findings.survey
  var page = ""
  if findings.checked is not none {
    add_meters(edit page, map, survey, "WAITING METERS", :waiting)
  }

  add_meters(edit page, map, survey, "UNCHECKED METERS", :unchecked)

  page.add("\nRECORDS SET ASIDE\n")
  for aside in survey.set_aside().sorted_by(aside => (aside.meter[..], aside.record.span.from)) {
    add_line(edit page, "  {aside.meter}: {describe_record(aside.record)}: {aside.reason.text}")
  }

  page
}
