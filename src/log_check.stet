// Judges the meters without the disputed operations, and the outages that may belong to them. The
// other records stay as they were joined and sifted before any operation was disputed.

part log_check_rules

import ./agreement { ClockError, Record }
import ./diagnosis { Diagnosis, Sifted, Survey, Verdict }
import ./disputes { Dispute }
import ./fuse_log { FuseLog }
import ./fuse_operations { Operation }
import ./log_file { Confirmed }
import ./records { Records, SetAside }
import ./spans { Span }
import ./trimmed_log { TrimmedLog }
import ./wiring { FuseId, MeterId, Wiring }

// Each operation of the log that was checked is in a dispute, or else in the undisputed log.
pub data CheckedLog { disputes: List<Dispute>, undisputed: FuseLog }

pub data Checked { log: CheckedLog, survey: Survey }

// With a start time, the whole log here is all that remains from it.
data Logs { whole: read FuseLog, disputed: read FuseLog, undisputed: read FuseLog }

fn has_dispute_near(logs: Logs, place: FuseId, outage: Span, error: ClockError) -> Bool {
  proved require logs.is_split()
  claim result == logs.is_disputed_at(place, outage, error)

  logs.disputed.places[place].operations.any_near(outage, error, _ => true)
}

// Whether the outage agrees with some place that a disputed operation cut off near that time.
fn agrees_where_disputed(logs: Logs, outage: Span, error: ClockError) -> Bool {
  proved require logs.is_split()
  claim result == any place: FuseId {
    logs.is_disputed_at(place, outage, error) and logs.whole.explains_at(place, outage, error)
  }

  logs.whole.stand_ins(outage, error).any(place => {
    has_dispute_near(logs, place, outage, error)
      and logs.whole.places[place].agrees(Record { power: :off, span: outage }, error)
  })
}

fn is_in_dispute(logs: Logs, drawn: FuseId, record: Record, error: ClockError) -> Bool {
  proved require logs.is_split()
  claim result == may_belong(record, logs.whole, logs.undisputed, drawn, error)

  record.power is :off
    and (has_dispute_near(logs, drawn, record.span, error)
      or agrees_where_disputed(logs, record.span, error))
}

fn diagnose(map: Wiring, logs: Logs, id: MeterId, sifted: Sifted, error: ClockError) -> Diagnosis {
  proved require logs.is_split()
  claim is_judged_again(
    result,
    sifted,
    map,
    logs.whole,
    logs.undisputed,
    map.drawn_place(id),
    error,
  )
  claim every before: Verdict {
    if diagnosis.is_right(before, map, logs.whole, map.drawn_place(id), sifted.usable, error) {
      is_no_harsher(result.verdict, before)
    }
  }

  claim if result.verdict is :waiting { logs.disputed.operations.size > 0 }

  drawn = map.drawn_place(id)
  var usable = List<Record>(), set_aside = copy sifted.set_aside
  for at, record in sifted.usable {
    invariant every kept: Record {
      usable.has(kept)
        == (sifted.usable[..at].has(kept)
          and not may_belong(kept, logs.whole, logs.undisputed, drawn, error))
    }

    invariant every done in sifted.usable[..at] {
      usable.has(done)
        or any aside in set_aside { aside.record == done and aside.reason is :disputed }
    }

    if is_in_dispute(logs, drawn, record, error) {
      set_aside.push(SetAside { meter: map.meters[id].name, record, reason: :disputed })
    } else {
      usable.push(record)
    }
  }

  prove every place: FuseId {
    if agrees_with_all(logs.whole, place, sifted.usable, error) {
      agrees_with_all(logs.undisputed, place, usable, error)
    }
  } by {
    prove every record in usable {
      logs.undisputed.places.get(place) is some(there)
        and agreement.agrees(there.cuts(), record, error)
    } by {
      kept_record_agrees(logs, drawn, place, record, error)
    }
  }

  verdict = diagnosis.judge(map, logs.undisputed, drawn, usable, error)
  prove every before: Verdict {
    if verdict is :elsewhere(_)
        and diagnosis.is_right(before, map, logs.whole, drawn, sifted.usable, error) {
      is_no_harsher(verdict, before)
    }
  } by {
    if before is :elsewhere(had) and verdict is :elsewhere(found) {
      prove every candidate in had { found.has(candidate) } by {
        prove agrees_with_all(logs.whole, map.transformers[candidate].fuse, sifted.usable, error)
      }
    }
  }

  is_waiting =
    verdict is not :elsewhere(_) and not diagnosis.fits(logs.whole, drawn, sifted.usable, error)
  prove every record in sifted.usable {
    if logs.disputed.operations.size == 0
        and agrees_with_all(logs.undisputed, drawn, usable, error) {
      logs.whole.places.get(drawn) is some(there) and agreement.agrees(there.cuts(), record, error)
    }
  } by {
    no_dispute_changes_nothing(logs, drawn, record, error)
  }

  Diagnosis { usable, set_aside, verdict: if is_waiting { :waiting } else { verdict } }
}

pub fn survey(
  map: Wiring,
  log: TrimmedLog,
  confirmed: Confirmed,
  reported: Records,
  error: ClockError,
) -> Checked {
  claim if diagnosis.survey(map, log, reported, error) returns plain {
    every id: MeterId {
      if Int(id) < map.meters.size {
        is_no_harsher(result.survey.meters[id].verdict, plain.meters[id].verdict)
      }
    }
  }

  claim every id: MeterId {
    if Int(id) < map.meters.size {
      is_judged_again(
        result.survey.meters[id],
        diagnosis.sift(map, log, id, reported.by_meter[id], error),
        map,
        log.remaining,
        result.log.undisputed,
        map.drawn_place(id),
        error,
      )
    }
  }

  claim every meter in result.survey.meters.items {
    if meter.verdict is :waiting { result.log.disputes.size > 0 }
  }

  claim every operation: Operation {
    result.log.undisputed.operations.has(operation)
      == (log.remaining.operations.has(operation)
        and not any dispute in result.log.disputes { dispute.operation == operation })
  }

  claim result.survey.strays == reported.strays

  // The plain survey isn't made first, since a wrong log can give most meters a long list of
  // candidates.
  sifted = diagnosis.sift_all(map, log, reported, error)
  found = disputes.find(map, log.remaining, confirmed, reported, sifted, error)
  undisputed = log.remaining.without(found.map(dispute => dispute.operation))
  disputed = log.remaining.without(undisputed.operations)
  prove if disputed.operations.size > 0 {
    disputed.operations.has(disputed.operations[0]) and found.size > 0
  }

  logs = Logs { whole: log.remaining, disputed, undisputed }

  nothing = Diagnosis { usable: [], set_aside: [], verdict: :unchecked }
  var meters = SideTable<MeterId, Diagnosis>.filled(map.meters, nothing)
  for id: MeterId, _ in map.meters {
    invariant every done: MeterId {
      if Int(done) < id {
        is_judged_again(
          meters[done],
          sifted[done],
          map,
          log.remaining,
          undisputed,
          map.drawn_place(done),
          error,
        )
      }
    }

    invariant every done: MeterId {
      every before: Verdict {
        if Int(done) < id
            and diagnosis.is_right(
              before,
              map,
              log.remaining,
              map.drawn_place(done),
              sifted[done].usable,
              error,
            ) {
          is_no_harsher(meters[done].verdict, before)
        }
      }
    }

    invariant every meter in meters.items {
      if meter.verdict is :waiting { found.size > 0 }
    }

    meters[id] = diagnose(map, logs, id, sifted[id], error)
  }

  Checked {
    log: CheckedLog { disputes: found, undisputed },
    survey: Survey { meters, strays: reported.strays },
  }
}
