// The terms that the log check's claims are written in. Nothing here is built into the program.

part of log_check

import ./agreement { ClockError, Record }
import ./diagnosis { Diagnosis, Sifted, Verdict, agrees_with_all }
import ./fuse_log { FuseLog }
import ./fuse_operations { Operation }
import ./spans { Span }
import ./wiring { FuseId, Wiring }

// No meter joins the list or loses a candidate, and just those that leave the list are waiting.
spec fn is_no_harsher(after: Verdict, before: Verdict) -> Bool {
  match after {
    :elsewhere(found) => before is :elsewhere(had) and every id in had { found.has(id) }
    :waiting => before is :elsewhere(_)
    :consistent | :unchecked => before is not :elsewhere(_)
  }
}

// The record is an outage near a disputed operation, whose fuse is upstream of the drawn place or
// of one that the outage agrees with.
spec fn may_belong(
  record: Record,
  log: FuseLog,
  undisputed: FuseLog,
  drawn: FuseId,
  error: ClockError,
) -> Bool {
  opaque
  record.power is :off and any operation in log.operations {
    not undisputed.operations.has(operation)
      and agreement.is_near(operation.open, record.span, error)
      and any place: FuseId {
        log.tree.feeds(operation.fuse, place)
          and (place == drawn or log.explains_at(place, record.span, error))
      }
  }
}

// Just the outages that may belong to a disputed operation are set aside, and the rest are judged.
spec fn is_judged_again(
  after: Diagnosis,
  before: Sifted,
  map: Wiring,
  log: FuseLog,
  undisputed: FuseLog,
  drawn: FuseId,
  error: ClockError,
) -> Bool {
  opaque
  (every record: Record {
    after.usable.has(record)
      == (before.usable.has(record) and not may_belong(record, log, undisputed, drawn, error))
  })
    and (every aside in before.set_aside { after.set_aside.has(aside) })
    and (every record in before.usable {
      after.usable.has(record)
        or any aside in after.set_aside { aside.record == record and aside.reason is :disputed }
    })
    and if after.verdict is :waiting {
      agrees_with_all(undisputed, drawn, after.usable, error)
    } else {
      diagnosis.is_right(after.verdict, map, undisputed, drawn, after.usable, error)
    }
}

// Each of the whole log's operations is in just one of the other two.
spec fn Logs.is_split(self) -> Bool {
  identical(@whole.tree, @disputed.tree)
    and identical(@whole.tree, @undisputed.tree)
    and (every operation in @undisputed.operations { @whole.operations.has(operation) })
    and every operation: Operation {
      @disputed.operations.has(operation)
        == (@whole.operations.has(operation) and not @undisputed.operations.has(operation))
    }
}

spec fn Logs.is_disputed_at(self, place: FuseId, outage: Span, error: ClockError) -> Bool {
  any operation in @disputed.operations {
    agreement.is_near(operation.open, outage, error) and @whole.tree.feeds(operation.fuse, place)
  }
}

// A record that's kept still agrees with each place that it did.
proof fn kept_record_agrees(
  logs: Logs,
  drawn: FuseId,
  place: FuseId,
  record: Record,
  error: ClockError,
) {
  require logs.is_split() and not may_belong(record, logs.whole, logs.undisputed, drawn, error)
  require logs.whole.places.get(place) is some(there)
    and agreement.agrees(there.cuts(), record, error)
  claim logs.undisputed.places.get(place) is some(there)
    and agreement.agrees(there.cuts(), record, error)

  fuse_log.cuts_are_exact(logs.whole, place)
  cuts = logs.whole.places[place].cuts()
  fewer = logs.undisputed.places[place].cuts()
  prove every cut in fewer { cuts.has(cut) }
  if record.power is :off {
    // Since the outage agrees here, a disputed cut near it would have set it aside.
    prove logs.whole.explains_at(place, record.span, error)
    agreement.only_near_cuts_matter(cuts, fewer, record, error)
  }
}

proof fn no_dispute_changes_nothing(logs: Logs, drawn: FuseId, record: Record, error: ClockError) {
  require logs.is_split() and logs.disputed.operations.size == 0
  claim not may_belong(record, logs.whole, logs.undisputed, drawn, error)
  claim if logs.undisputed.places.get(drawn) is some(there)
      and agreement.agrees(there.cuts(), record, error) {
    agreement.agrees(logs.whole.places[drawn].cuts(), record, error)
  }

  if logs.undisputed.places.get(drawn) is some(there) {
    agreement.only_near_cuts_matter(logs.whole.places[drawn].cuts(), there.cuts(), record, error)
  }
}
