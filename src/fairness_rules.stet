// A meter whose rows are true fits its real place, with or without a start time. Each record that's
// used agrees with that place, so the verdict is fair. Nothing here is built into the program.

part of diagnosis

import ./agreement { ClockError, Record }
import ./fuse_log { FuseLog }
import ./joining
import ./records { Records, Reported }
import ./spans { Span }
import ./start_time { StartTime }
import ./trimmed_log { TrimmedLog }
import ./truth
import ./wiring { FuseId, MeterId, TransformerId, Wiring }

spec fn is_true_at(log: FuseLog, real: FuseId, reported: Reported, error: ClockError) -> Bool {
  log.places.get(real) is some(place) and truth.is_true_of(place.cuts(), reported, error)
}

// The rows are true of the place, by the operations that remain or by the whole log. With no start
// time, those are the same.
spec fn must_fit(log: TrimmedLog, real: FuseId, reported: Reported, error: ClockError) -> Bool {
  opaque
  is_true_at(log.remaining, real, reported, error)
    or (log.start is some(start) and is_true_at(start.whole, real, reported, error))
}

spec fn fits_where_it_must(
  usable: [Record],
  log: TrimmedLog,
  reported: Reported,
  error: ClockError,
) -> Bool {
  every real: FuseId {
    if must_fit(log, real, reported, error) { agrees_with_all(log.remaining, real, usable, error) }
  }
}

// A listed meter isn't drawn on a transformer that it must fit, and has each one as a candidate.
spec fn is_fair(
  verdict: Verdict,
  map: Wiring,
  log: TrimmedLog,
  id: MeterId,
  reported: Reported,
  error: ClockError,
) -> Bool {
  :elsewhere(found) = verdict else return true
  map.meters.get(Int(id)) is some(meter)
    and map.transformers.get(Int(meter.drawn_on)) is some(drawn)
    and every position, real in map.transformers {
      if must_fit(log, real.fuse, reported, error) {
        real.fuse != drawn.fuse and any candidate in found { Int(candidate) == position }
      }
    }
}

proof fn true_record_agrees(cuts: [Span], record: Record, reported: Reported, error: ClockError) {
  require joining.is_as_reported(record, reported)
  require record.power is :on or not truth.is_left_open(record.span, reported)
  claim if truth.is_true_of(cuts, reported, error) { agreement.agrees(cuts, record, error) } by {
    match record.power {
      :off => truth.joined_outage_agrees(cuts, reported, record.span, error)
      :on => truth.true_power_agrees(cuts, reported, error)
    }
  }
}

proof fn usable_record_fits(
  log: TrimmedLog,
  record: Record,
  reported: Reported,
  error: ClockError,
) {
  require joining.is_as_reported(record, reported)
  require record.power is :on
    or not (truth.is_left_open(record.span, reported) or may_be_old(record.span, log, error))
  claim every real: FuseId {
    if must_fit(log, real, reported, error) {
      log.remaining.places.get(real) is some(place)
        and agreement.agrees(place.cuts(), record, error)
    }
  } by {
    if is_true_at(log.remaining, real, reported, error) {
      true_record_agrees(log.remaining.places[real].cuts(), record, reported, error)
    } else if log.start is some(start) {
      // The record agrees with the place by the whole log, and leaving out a cut can't contradict
      // it.
      true_record_agrees(start.whole.places[real].cuts(), record, reported, error)
      trimmed_log.trimming_adds_no_cut(log, real)

      // If the real place needed a left-out operation, the outage would have been set aside.
      prove record.power is :on or not log.only_whole_explains_at(real, record.span, error)
    }
  }
}

// Whatever the start time, if a meter's rows are true by the whole log, then it's only listed if
// it's drawn wrongly, and its real transformer is a candidate.
pub proof fn start_time_is_fair(
  map: Wiring,
  log: TrimmedLog,
  whole: FuseLog,
  time: StartTime,
  reported: Records,
  id: MeterId,
  real: TransformerId,
  error: ClockError,
) {
  require log.is_since(whole, time) and Int(id) < map.meters.size
  require map.transformers.get(Int(real)) is some(transformer)
    and whole.places.get(transformer.fuse) is some(place)
    and reported.by_meter.get(id) is some(rows)
    and truth.is_true_of(place.cuts(), rows, error)
  claim if survey(map, log, reported, error) returns surveyed
      and surveyed.meters[id].verdict is :elsewhere(found) {
    real != map.meters[id].drawn_on and found.has(real)
  }
}
