// Finds the logged operations that one meter's records are for or against.

import ./agreement { ClockError, Record }
import ./diagnosis { Sifted }
import ./fuse_log { FuseLog }
import ./fuse_operations { Operation }
import ./joining
import ./records { Reported, SetAside }
import ./spans { Span }
import ./wiring { FuseId, MeterId, Wiring }

pub data Vote { operation: Operation, is_for: Bool, meter: MeterId, record: Record }

// The vote's record is near the operation, and is made of these rows and not of the silence between
// them.
pub spec fn Vote.rests_on(self, reported: Reported, error: ClockError) -> Bool {
  opaque
  agreement.is_near(@operation.open, @record.span, error)
    and joining.keeps_silence(@record, reported)
}

// A meter is only for an operation if it was dark for all of it, within the clock error.
pub spec fn Vote.is_borne_out(self, error: ClockError) -> Bool {
  if @is_for {
    @record.power is :off
      and @record.span.from.micros() <= @operation.open.from.micros() + error.micros()
      and @record.span.to.micros() >= @operation.open.to.micros() - error.micros()
  }
}

fn still_counts(aside: SetAside, unended: [Record]) -> Bool {
  match aside.reason {
    :before_start | :not_on_map | :no_end | :contradicted => false
    // An outage is given these reasons first, even if it has no end.
    :too_brief | :unpaired => not unended.any(row => diagnosis.carries_on(row, aside.record.span))
    :mistimed | :disputed => true
  }
}

// Returns the operations, of any fuse, that opened as the outage began and closed as it ended.
fn matching(log: FuseLog, outage: Span, error: ClockError) -> List<Operation> {
  log.opened_about(outage.from, error)
    .filter(operation => agreement.could_coincide(operation.open.to, outage.to, error))
}

// A blink as a fuse opens, or an outage that ends just before, says nothing of that operation.
fn lasts_through(outage: Span, cut: Span, error: ClockError) -> Bool {
  outage.from - cut.from <= error and cut.to - outage.to <= error
}

fn of_record(
  log: FuseLog,
  drawn: FuseId,
  meter: MeterId,
  record: Record,
  error: ClockError,
) -> List<Vote> {
  claim every vote in result {
    vote.meter == meter
      and vote.record == record
      and agreement.is_near(vote.operation.open, record.span, error)
      and vote.is_borne_out(error)
  }

  span = record.span
  is_for = log.places[drawn].agrees(record, error)
  near = log.places[drawn].operations.near(span, error)
  operations: List<Operation> = match record.power {
    :on => near.filter(operation => agreement.rules_out(record, operation.open, error))
    :off if is_for => near.filter(operation => lasts_through(span, operation.open, error))
    :off if agreement.is_too_brief(span, error) => []
    :off => near + matching(log, span, error)
  }

  operations.map(operation => Vote { operation, is_for, meter, record })
}

// A meter may have several votes on one operation, and they needn't be on the same side.
pub fn of_meter(
  map: Wiring,
  log: FuseLog,
  id: MeterId,
  reported: Reported,
  sifted: Sifted,
  error: ClockError,
) -> List<Vote> {
  proved require sifted.keeps_silence(reported)
  claim every vote in result { vote.meter == id and vote.rests_on(reported, error) }
  claim every vote in result { vote.is_borne_out(error) }

  set_aside = sifted.set_aside.filter(aside => still_counts(aside, reported.unended))
  var votes = List<Vote>()
  for record in sifted.usable + set_aside.map(aside => aside.record) {
    votes.append(of_record(log, map.drawn_place(id), id, record, error))
  }

  votes
}
