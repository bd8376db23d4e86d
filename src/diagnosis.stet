// Compares each meter with the map, and narrows down where the inconsistent ones could be.

part fairness_rules, start_rules, survey_rules

import ./agreement { ClockError, Record }
import ./fuse_log { FuseLog }
import ./joining { Reconciled }
import ./records { Reason, Records, Reported, SetAside }
import ./spans { Span }
import ./trimmed_log { TrimmedLog }
import ./wiring { FuseId, MeterId, TransformerId, Wiring }

pub type Verdict =
  | unchecked                                   // It has no usable records.
  | consistent                                  // No usable record is against the map.
  | elsewhere(candidates: List<TransformerId>)  // There may be several of these, or none.
  | waiting                                     // Checking the log took it off the list.

// One meter's records, before any verdict is drawn from them.
pub data Sifted { usable: List<Record>, set_aside: List<SetAside> }

pub data Diagnosis { usable: List<Record>, set_aside: List<SetAside>, verdict: Verdict }

pub data Survey {
  meters: SideTable<MeterId, Diagnosis>,
  // The records of meters that the map doesn't have.
  strays: List<SetAside>,
}

// An outage may pair with the log anywhere at all, and not just where its meter is drawn.
fn is_unpaired(log: FuseLog, drawn: FuseId, outage: Span, error: ClockError) -> Bool {
  claim result == pairs_nowhere(log, outage, error)

  // Most meters are drawn correctly, so the first test usually saves the search.
  not log.places[drawn].agrees(Record { power: :off, span: outage }, error)
    and not log.explains_anywhere(outage, error)
}

// A row with no end that starts just as the outage does is only an earlier copy of it.
pub fn carries_on(unended: Record, outage: Span) -> Bool {
  unended.power is :off and outage.from < unended.span.from <= outage.to
}

// The start time outranks a contradiction, but a row with no end keeps its reason.
fn with_start_first(log: TrimmedLog, aside: SetAside) -> SetAside {
  is_old = aside.reason is :contradicted and log.is_before_start(aside.record)
  SetAside { ..aside, reason: if is_old { :before_start } else { aside.reason } }
}

fn why_outage_is_unusable(
  log: TrimmedLog,
  drawn: FuseId,
  unended: [Record],
  outage: Span,
  error: ClockError,
) -> Reason? {
  if log.is_before_start(Record { power: :off, span: outage }) { return :before_start }
  if agreement.is_too_brief(outage, error) { return :too_brief }
  if is_unpaired(log.remaining, drawn, outage, error) { return :unpaired }
  if unended.any(row => carries_on(row, outage)) { return :no_end }
  if log.needs_left_out_operation(outage, error) { return :before_start }
  none
}

fn why_unusable(
  log: TrimmedLog,
  drawn: FuseId,
  mistimed: [Span],
  unended: [Record],
  record: Record,
  error: ClockError,
) -> Reason? {
  match record.power {
    :off => why_outage_is_unusable(log, drawn, unended, record.span, error)
    :on if log.is_before_start(record) => :before_start
    :on if mistimed.any(cut => agreement.rules_out(record, cut, error)) => :mistimed
    :on => none
  }
}

// Returns the outages that are set aside for any reason, apart from blinks.
fn spoiled_outages(
  log: TrimmedLog,
  drawn: FuseId,
  joined: Reconciled,
  reported: Reported,
  error: ClockError,
) -> List<Span> {
  proved require joining.lists_outages(joined, reported)
  claim every outage: Span {
    result.has(outage)
      == (joined.outages.has(outage)
        and not is_blink(outage, error)
        and is_spoiled(outage, log, reported, error))
  }

  var spoiled = List<Span>()
  for at, span in joined.outages {
    if agreement.is_too_brief(span, error) { continue }
    if joined.is_contradicted[at]
        or why_outage_is_unusable(log, drawn, reported.unended, span, error) is not none {
      spoiled.push(span)
    }
  }

  spoiled
}

fn is_in_doubt(cut: Span, spoiled: [Span], unended: [Record], error: ClockError) -> Bool {
  spoiled.any(outage => outage.overlaps(cut))
    or unended.any(row => row.span.from < cut.to and cut.from - row.span.from <= error)
}

// Returns the drawn place's cuts during which the meter did lose power, but in a record that can't
// be used. Power during one of them points to a late entry in the log or a bad clock, more than to
// the map.
fn mistimed_cuts(
  log: TrimmedLog,
  drawn: FuseId,
  joined: Reconciled,
  reported: Reported,
  error: ClockError,
) -> List<Span> {
  proved require joining.lists_outages(joined, reported)
  claim every cut: Span {
    result.has(cut)
      == (log.remaining.places[drawn].cuts().has(cut) and is_mistimed(cut, log, reported, error))
  }

  spoiled = spoiled_outages(log, drawn, joined, reported, error)
  unended = reported.unended.filter(row => {
    row.power is :off and not joined.outages.any(outage => outage.from == row.span.from)
  })

  prove every row: Record {
    unended.has(row)
      == (reported.unended.has(row) and row.power is :off and not is_earlier_copy(row, reported))
  }

  prove every cut: Span {
    is_in_doubt(cut, spoiled, unended, error) == is_mistimed(cut, log, reported, error)
  }

  in_doubt = log.remaining.places[drawn].operations.items.filter(
    operation => is_in_doubt(operation.open, spoiled, unended, error)
  )

  in_doubt.map(operation => operation.open)
}

pub fn fits(log: FuseLog, place: FuseId, usable: [Record], error: ClockError) -> Bool {
  claim result == agrees_with_all(log, place, usable, error)

  usable.all(record => log.places[place].agrees(record, error))
}

fn candidates(
  map: Wiring,
  log: FuseLog,
  usable: [Record],
  error: ClockError,
) -> List<TransformerId> {
  claim are_exact(result, map.transformers, log, usable, error)

  does_fit = log.places_that_fit(usable, error)
  var found = List<TransformerId>()
  for id: TransformerId, transformer in map.transformers {
    if does_fit[transformer.fuse] { found.push(id) }
  }

  found
}

pub fn judge(
  map: Wiring,
  log: FuseLog,
  drawn: FuseId,
  usable: [Record],
  error: ClockError,
) -> Verdict {
  claim is_right(result, map, log, drawn, usable, error)

  if usable.is_empty() { return :unchecked }
  if fits(log, drawn, usable, error) { return :consistent }
  :elsewhere(candidates(map, log, usable, error))
}

// Joins a meter's rows into records, and sets aside those that can't be used.
pub fn sift(
  map: Wiring,
  log: TrimmedLog,
  id: MeterId,
  reported: Reported,
  error: ClockError,
) -> Sifted {
  claim result.keeps_silence(reported)
  claim is_complete(result.usable, result.set_aside, map, log, id, reported, error)
  claim is_forgiving(result.usable, map, log, id, reported, error)
  claim starts_afresh(result.usable, result.set_aside, log, reported)
  claim fits_where_it_must(result.usable, log, reported, error)

  meter = map.meters[id]
  drawn = map.drawn_place(id)
  joined = joining.reconcile(meter.name, reported)
  mistimed = mistimed_cuts(log, drawn, joined, reported, error)
  var passed = List<Record>()
  var set_aside = joined.set_aside.map(aside => with_start_first(log, aside))
  for at, record in joined.kept {
    invariant every aside in set_aside { is_excused(aside, log, drawn, reported, error) }
    invariant every done in joined.kept[..at] {
      passed.has(done) or any aside in set_aside { aside.record == done }
    }

    match why_unusable(log, drawn, mistimed, reported.unended, record, error) {
      some(reason) => set_aside.push(SetAside { meter: meter.name, record, reason })
      none => {
        // A record that passes agrees with the places that the meter's rows are true of.
        proof usable_record_fits(log, record, reported, error)
        passed.push(record)
      }
    }
  }

  Sifted { usable: joining.join_power(log.remaining, passed, error), set_aside }
}

pub fn sift_all(
  map: Wiring,
  log: TrimmedLog,
  reported: Records,
  error: ClockError,
) -> SideTable<MeterId, Sifted> {
  claim all_keep_silence(result, reported)
  claim result.items.size == map.meters.size
  claim every id: MeterId {
    if Int(id) < map.meters.size {
      reported.by_meter.get(id) is some(rows) and result[id] == sift(map, log, id, rows, error)
    }
  }

  var meters = SideTable<MeterId, Sifted>.filled(map.meters, Sifted { usable: [], set_aside: [] })
  for id: MeterId, _ in map.meters {
    meters[id] = sift(map, log, id, reported.by_meter[id], error)
  }

  meters
}

fn diagnose(
  map: Wiring,
  log: TrimmedLog,
  id: MeterId,
  reported: Reported,
  error: ClockError,
) -> Diagnosis {
  claim keeps_the_rules(result, map, log, id, reported, error)
  claim result.rests_on(sift(map, log, id, reported, error))

  Sifted { usable, set_aside } = sift(map, log, id, reported, error)
  verdict = judge(map, log.remaining, map.drawn_place(id), usable, error)
  Diagnosis { usable, set_aside, verdict }
}

pub fn survey(map: Wiring, log: TrimmedLog, reported: Records, error: ClockError) -> Survey {
  claim every id: MeterId {
    if Int(id) < map.meters.size {
      keeps_the_rules(result.meters[id], map, log, id, reported.by_meter[id], error)
        and result.meters[id].rests_on(sift(map, log, id, reported.by_meter[id], error))
    }
  }

  claim result.meters.items.size == map.meters.size
  claim result.strays == reported.strays

  nothing = Diagnosis { usable: [], set_aside: [], verdict: :unchecked }
  var meters = SideTable<MeterId, Diagnosis>.filled(map.meters, nothing)
  for id: MeterId, _ in map.meters {
    meters[id] = diagnose(map, log, id, reported.by_meter[id], error)
  }

  Survey { meters, strays: reported.strays }
}

// Whether there's one place where all of these meters fit. If they share a transformer, then what's
// drawn wrongly may be the transformer and not its meters.
pub fn Survey.could_be_together(self, log: FuseLog, ids: [MeterId], error: ClockError) -> Bool {
  log.places_that_fit(ids.flat_map(id => copy @meters[id].usable), error).items.has(true)
}

pub fn Survey.set_aside(self) -> List<SetAside> {
  var all = copy @strays
  for meter in @meters { all.extend(meter.set_aside) }
  all
}
