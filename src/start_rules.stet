// The terms that the claims about old records are written in. Nothing here is built into the
// program.

part of diagnosis

import ./agreement { ClockError, Record }
import ./records { Reported, SetAside }
import ./spans { Span }
import ./trimmed_log { TrimmedLog }
import ./wiring { FuseId }

spec fn is_old(record: Record, log: TrimmedLog) -> Bool {
  log.start is some(start)
    and if record.power is :off {
      record.span.from < start.time.moment
    } else {
      record.span.to <= start.time.moment
    }
}

// Some place explains the outage, but only with an operation that was left out.
spec fn may_be_old(outage: Span, log: TrimmedLog, error: ClockError) -> Bool {
  any place: FuseId { log.only_whole_explains_at(place, outage, error) }
}

// No record from before the start time is used, and only a row with no end is given another reason.
spec fn starts_afresh(
  usable: [Record],
  set_aside: [SetAside],
  log: TrimmedLog,
  reported: Reported,
) -> Bool {
  (every record in usable { not is_old(record, log) }) and every aside in set_aside {
    if is_old(aside.record, log) {
      aside.reason is :before_start
        or (aside.reason is :no_end and reported.unended.has(aside.record))
    }
  }
}
