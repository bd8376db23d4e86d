// What's claimed of a survey that has a start time. Nothing here is built into the program.

part of diagnosis

import ./agreement { ClockError, Record }
import ./fuse_log { FuseLog }
import ./joining
import ./records { Records, Reported, SetAside }
import ./spans { Span }
import ./start_time { StartTime }
import ./trimmed_log { TrimmedLog }
import ./truth
import ./wiring { FuseId, MeterId, TransformerId, Wiring }

spec fn is_old(record: Record, log: TrimmedLog) -> Bool {
  log.start is some(start)
    and if record.power is :off {
      record.span.from < start.time.moment
    } else {
      record.span.to <= start.time.moment
    }
}

// Some place explains the outage, but only with an operation that was left out.
spec fn may_be_old(outage: Span, log: TrimmedLog, error: ClockError) -> Bool {
  any place: FuseId { log.only_whole_explains_at(place, outage, error) }
}

// No record from before the start time is used, and only a row with no end is given another reason.
spec fn starts_afresh(
  usable: [Record],
  set_aside: [SetAside],
  log: TrimmedLog,
  reported: Reported,
) -> Bool {
  (every record in usable { not is_old(record, log) }) and every aside in set_aside {
    if is_old(aside.record, log) {
      aside.reason is :before_start
        or (aside.reason is :no_end and reported.unended.has(aside.record))
    }
  }
}

// The rows are true of the place by the whole log.
spec fn must_fit(log: TrimmedLog, real: FuseId, reported: Reported, error: ClockError) -> Bool {
  opaque
  log.start is some(start)
    and start.whole.places.get(real) is some(whole)
    and log.remaining.places.get(real) is some(place)
    and truth.is_true_of(whole.cuts(), reported, error)
    and every cut in place.cuts() { whole.cuts().has(cut) }
}

spec fn fits_where_it_must(
  usable: [Record],
  log: TrimmedLog,
  reported: Reported,
  error: ClockError,
) -> Bool {
  every real: FuseId {
    if must_fit(log, real, reported, error) { agrees_with_all(log.remaining, real, usable, error) }
  }
}

// A listed meter isn't drawn on a transformer that it must fit, and has each one as a candidate.
spec fn is_fair_from_start(
  verdict: Verdict,
  map: Wiring,
  log: TrimmedLog,
  id: MeterId,
  reported: Reported,
  error: ClockError,
) -> Bool {
  :elsewhere(found) = verdict else return true
  map.meters.get(Int(id)) is some(meter)
    and map.transformers.get(Int(meter.drawn_on)) is some(drawn)
    and every position, real in map.transformers {
      if must_fit(log, real.fuse, reported, error) {
        real.fuse != drawn.fuse and any candidate in found { Int(candidate) == position }
      }
    }
}

proof fn usable_record_fits(
  log: TrimmedLog,
  record: Record,
  reported: Reported,
  error: ClockError,
) {
  require joining.is_as_reported(record, reported) and not is_old(record, log)
  require record.power is :on
    or not (truth.is_left_open(record.span, reported) or may_be_old(record.span, log, error))
  claim every real: FuseId {
    if must_fit(log, real, reported, error) {
      log.remaining.places.get(real) is some(place)
        and agreement.agrees(place.cuts(), record, error)
    }
  } by {
    if log.start is some(start) {
      cuts = start.whole.places[real].cuts()
      match record.power {
        :off => truth.joined_outage_agrees(cuts, reported, record.span, error)
        :on => truth.true_power_agrees(cuts, reported, error)
      }

      // If the real place needed a left-out operation, the outage would have been set aside.
      prove record.power is :on or not log.only_whole_explains_at(real, record.span, error)
    }
  }
}

proof fn true_place_must_fit(
  log: TrimmedLog,
  whole: FuseLog,
  time: StartTime,
  real: FuseId,
  reported: Reported,
  error: ClockError,
) {
  require log.is_since(whole, time)
  require whole.places.get(real) is some(place) and truth.is_true_of(place.cuts(), reported, error)
  claim must_fit(log, real, reported, error)
}

// Whatever the start time, if a meter's rows are true by the whole log, then it's only listed if
// it's drawn wrongly, and its real transformer is a candidate.
pub proof fn start_time_is_fair(
  map: Wiring,
  log: TrimmedLog,
  whole: FuseLog,
  time: StartTime,
  reported: Records,
  id: MeterId,
  real: TransformerId,
  error: ClockError,
) {
  require log.is_since(whole, time) and Int(id) < map.meters.size
  require map.transformers.get(Int(real)) is some(transformer)
    and whole.places.get(transformer.fuse) is some(place)
    and reported.by_meter.get(id) is some(rows)
    and truth.is_true_of(place.cuts(), rows, error)
  claim if survey(map, log, reported, error) returns surveyed
      and surveyed.meters[id].verdict is :elsewhere(found) {
    real != map.meters[id].drawn_on and found.has(real)
  }

  true_place_must_fit(log, whole, time, map.transformers[real].fuse, reported.by_meter[id], error)
}
