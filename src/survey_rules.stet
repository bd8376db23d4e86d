// The terms that the survey's claims are written in. Nothing here is built into the program.

part of diagnosis

import ./agreement { ClockError, Record }
import ./fuse_log { FuseLog }
import ./joining
import ./records { Records, Reported, SetAside }
import ./spans { Span }
import ./trimmed_log { TrimmedLog }
import ./truth
import ./wiring { FuseId, MeterId, Transformer, TransformerId, Wiring }

// All that's claimed of one meter's diagnosis, given its rows as they were written.
spec fn keeps_the_rules(
  found: Diagnosis,
  map: Wiring,
  log: TrimmedLog,
  id: MeterId,
  reported: Reported,
  error: ClockError,
) -> Bool {
  opaque
  is_sound(found, map, log.remaining, id, reported, error)
    and is_fair(found.verdict, map, log, id, reported, error)
    and is_complete(found.usable, found.set_aside, map, log, id, reported, error)
    and is_forgiving(found.usable, map, log, id, reported, error)
    and starts_afresh(found.usable, found.set_aside, log, reported)
}

pub spec fn Diagnosis.rests_on(self, sifted: Sifted) -> Bool {
  @usable == sifted.usable and @set_aside == sifted.set_aside
}

// Even a record that's set aside is made of the meter's own rows, if it can count toward a dispute.
pub spec fn Sifted.keeps_silence(self, reported: Reported) -> Bool {
  (every record in @usable { joining.keeps_silence(record, reported) })
    and every aside in @set_aside {
      aside.reason is :before_start | :no_end | :contradicted
        or joining.keeps_silence(aside.record, reported)
    }
}

pub spec fn all_keep_silence(meters: SideTable<MeterId, Sifted>, reported: Records) -> Bool {
  every id: MeterId {
    if meters.get(id) is some(sifted) and reported.by_meter.get(id) is some(rows) {
      sifted.keeps_silence(rows)
    }
  }
}

// The verdict is right for where the meter is drawn, and rests only on what that meter reported.
spec fn is_sound(
  found: Diagnosis,
  map: Wiring,
  log: FuseLog,
  id: MeterId,
  reported: Reported,
  error: ClockError,
) -> Bool {
  map.meters.get(Int(id)) is some(meter)
    and map.transformers.get(Int(meter.drawn_on)) is some(drawn)
    and is_right(found.verdict, map, log, drawn.fuse, found.usable, error)
    and every record in found.usable { joining.keeps_silence(record, reported) }
}

pub spec fn is_right(
  verdict: Verdict,
  map: Wiring,
  log: FuseLog,
  drawn: FuseId,
  usable: [Record],
  error: ClockError,
) -> Bool {
  match verdict {
    :unchecked => usable.size == 0
    :consistent => usable.size > 0 and agrees_with_all(log, drawn, usable, error)
    :elsewhere(found) => not agrees_with_all(log, drawn, usable, error)
      and are_exact(found, map.transformers, log, usable, error)
    :waiting => false  // Only the log check gives this.
  }
}

// The candidates are all of the transformers that agree with every usable record, and no others.
pub spec fn are_exact(
  found: [TransformerId],
  transformers: [Transformer],
  log: FuseLog,
  usable: [Record],
  error: ClockError,
) -> Bool {
  (every id in found { Int(id) < transformers.size })
    and every position, transformer in transformers {
      (any id in found { Int(id) == position })
        == agrees_with_all(log, transformer.fuse, usable, error)
    }
}

pub spec fn agrees_with_all(
  log: FuseLog,
  place: FuseId,
  usable: [Record],
  error: ClockError,
) -> Bool {
  every record in usable {
    log.places.get(place) is some(there) and agreement.agrees(there.cuts(), record, error)
  }
}

// Nothing is dropped quietly: each row is used, or else is set aside for a true reason. An outage
// stands or falls whole, but a row of power is never lost because of the rows next to it.
spec fn is_complete(
  usable: [Record],
  set_aside: [SetAside],
  map: Wiring,
  log: TrimmedLog,
  id: MeterId,
  reported: Reported,
  error: ClockError,
) -> Bool {
  map.meters.get(Int(id)) is some(meter)
    and map.transformers.get(Int(meter.drawn_on)) is some(drawn)
    and (every row in reported.unended {
      any aside in set_aside { aside.record == row and aside.reason is :no_end }
    })
    and every row in reported.ended {
      (any record in usable { joining.is_part_of(row, record) }) or any aside in set_aside {
        joining.is_judged_as(row, aside.record)
          and is_excused(aside, log, drawn.fuse, reported, error)
      }
    }
}

// No `on` row is held against the map for an operation whose times the meter's rows put in doubt.
spec fn is_forgiving(
  usable: [Record],
  map: Wiring,
  log: TrimmedLog,
  id: MeterId,
  reported: Reported,
  error: ClockError,
) -> Bool {
  map.meters.get(Int(id)) is some(meter)
    and map.transformers.get(Int(meter.drawn_on)) is some(drawn)
    and log.remaining.places.get(drawn.fuse) is some(place)
    and every cut in place.cuts() {
      if is_mistimed(cut, log, reported, error) { joining.shows_no_power(usable, cut, error) }
    }
}

// The reason that's given for setting a record aside is true.
spec fn is_excused(
  aside: SetAside,
  log: TrimmedLog,
  drawn: FuseId,
  reported: Reported,
  error: ClockError,
) -> Bool {
  opaque
  record = aside.record
  is_outage = record.power is :off and truth.is_joined_outage(record.span, reported)
  match aside.reason {
    :not_on_map => false  // Only the reader gives this.
    :disputed => false    // Only the log check gives this.
    :before_start => joining.is_as_reported(record, reported)
      and (is_old(record, log) or (is_outage and may_be_old(record.span, log, error)))
    :no_end =>
      reported.unended.has(record) or (is_outage and truth.is_left_open(record.span, reported))
    :contradicted => joining.is_contradicted(record, reported)
    :too_brief => is_outage and is_blink(record.span, error)
    :unpaired => is_outage and pairs_nowhere(log.remaining, record.span, error)
    :mistimed => record.power is :on
      and reported.ended.has(record)
      and log.remaining.places.get(drawn) is some(place)
      and any cut in place.cuts() {
        agreement.rules_out(record, cut, error) and is_mistimed(cut, log, reported, error)
      }
  }
}

spec fn is_blink(outage: Span, error: ClockError) -> Bool {
  outage.to.micros() - outage.from.micros() <= 2 * error.micros()
}

spec fn pairs_nowhere(log: FuseLog, outage: Span, error: ClockError) -> Bool {
  every place: FuseId { not log.explains_at(place, outage, error) }
}

spec fn is_spoiled(outage: Span, log: TrimmedLog, reported: Reported, error: ClockError) -> Bool {
  opaque
  is_old(Record { power: :off, span: outage }, log)
    or may_be_old(outage, log, error)
    or pairs_nowhere(log.remaining, outage, error)
    or truth.is_left_open(outage, reported)
    or joining.is_contradicted(Record { power: :off, span: outage }, reported)
}

spec fn is_earlier_copy(row: Record, reported: Reported) -> Bool {
  any outage: Span {
    truth.is_joined_outage(outage, reported) and outage.from == row.span.from
  }
}

// The meter lost power during the cut, in an outage that can't be used and is more than a blink, or
// in a row with no end.
spec fn is_mistimed(cut: Span, log: TrimmedLog, reported: Reported, error: ClockError) -> Bool {
  opaque
  (any outage: Span {
    truth.is_joined_outage(outage, reported)
      and outage.overlaps(cut)
      and not is_blink(outage, error)
      and is_spoiled(outage, log, reported, error)
  })
    or any row in reported.unended {
      row.power is :off
        and cut.from.micros() - error.micros() <= row.span.from.micros() < cut.to.micros()
        and not is_earlier_copy(row, reported)
    }
}
