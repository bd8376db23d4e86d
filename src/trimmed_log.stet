// Applies the start time: leaves the earlier operations out of the log, and says which records are,
// or may be, from before it.

import ./agreement { ClockError, Record }
import ./fuse_log { FuseLog }
import ./fuse_operations { Operation }
import ./spans { Span }
import ./start_time { StartTime }
import ./wiring { FuseId }

pub data Start {
  time: StartTime,
  // The operations that opened before that time, in order of closing.
  left_out: List<Operation>,
  // The log as it was before they were left out.
  whole: FuseLog,
}

// With no start time, all of the log remains.
pub type TrimmedLog { pub readonly remaining: FuseLog, pub readonly start: Start? }
  claim are_since(@start, @remaining.operations)
  claim is_rest_of_whole(@start, @remaining)

spec fn are_since(start: Start?, operations: [Operation]) -> Bool {
  if start is some(given) {
    every operation in operations { given.time.moment <= operation.open.from }
  }
}

// The whole log has the same wiring, and its only other operations are those that were left out.
spec fn is_rest_of_whole(start: Start?, remaining: FuseLog) -> Bool {
  opaque
  given = start else return true
  identical(given.whole.tree, remaining.tree)
    and (every operation in remaining.operations { given.whole.operations.has(operation) })
    and (every operation in given.whole.operations {
      remaining.operations.has(operation) or given.left_out.has(operation)
    })
    and every later in 0..given.left_out.size {
      every earlier in 0..later {
        given.left_out[earlier].open.to <= given.left_out[later].open.to
      }
    }
}

pub spec fn TrimmedLog.is_since(self, whole: FuseLog, time: StartTime) -> Bool {
  identical(whole.tree, @remaining.tree)
    and @start is some(start)
    and start.time == time
    and start.left_out.size
      == whole.operations.count(operation => operation.open.from < time.moment)
    and identical(start.whole.places.items, whole.places.items)
    and every operation: Operation {
      @remaining.operations.has(operation)
        == (whole.operations.has(operation) and time.moment <= operation.open.from)
    }
}

// Leaves out the operations that opened before the start time, if there is one.
pub fn TrimmedLog.new(take whole: FuseLog, start_time: StartTime?) -> TrimmedLog {
  claim if start_time is some(given) {
    result.is_since(old whole, given)
  } else {
    identical(result.remaining, old whole) and result.start is none
  }

  time = start_time else return TrimmedLog { remaining: whole, start: none }
  left_out = whole.operations
    .filter(operation => operation.open.from < time.moment)
    .sorted_by(operation => operation.open.to)
  remaining = whole.without(left_out)
  TrimmedLog { remaining, start: Start { time, left_out, whole } }
}

pub proof fn trimming_adds_no_cut(log: TrimmedLog, place: FuseId) {
  claim if log.start is some(start) and start.whole.places.get(place) is some(whole) {
    log.remaining.places.get(place) is some(there)
      and every cut in there.cuts() { whole.cuts().has(cut) }
  }
}

// An outage goes by when it began, and a record of power by when it ended.
pub fn TrimmedLog.is_before_start(self, record: Record) -> Bool {
  start = @start else return false
  match record.power {
    :off => record.span.from < start.time.moment
    :on => record.span.to <= start.time.moment
  }
}

// The place explains the outage, but only with an operation that was left out.
pub spec fn TrimmedLog.only_whole_explains_at(
  self,
  place: FuseId,
  outage: Span,
  error: ClockError,
) -> Bool {
  @start is some(start)
    and start.whole.explains_at(place, outage, error)
    and not @remaining.explains_at(place, outage, error)
}

// The fuse operated near the outage, and is at or beyond one whose left-out operation could have
// had a part in it.
spec fn Start.is_suspect(self, fuse: FuseId, outage: Span, error: ClockError) -> Bool {
  (any own in @whole.operations {
    own.fuse == fuse and agreement.is_near(own.open, outage, error)
  })
    and any operation in @left_out {
      agreement.is_near(operation.open, outage, error)
        and not agreement.rules_out(Record { power: :off, span: outage }, operation.open, error)
        and @whole.tree.feeds(operation.fuse, fuse)
    }
}

proof fn place_has_suspect(log: TrimmedLog, place: FuseId, outage: Span, error: ClockError) {
  require log.only_whole_explains_at(place, outage, error)
  claim log.start is some(start) and any fuse: FuseId {
    start.is_suspect(fuse, outage, error) and log.only_whole_explains_at(fuse, outage, error)
  }

  record = Record { power: :off, span: outage }
  if log.start is some(start) {
    fuse_log.place_has_stand_in(start.whole, place, outage, error)
    prove every fuse: FuseId {
      if start.whole.is_stand_in(fuse, outage, error)
          and start.whole.are_alike(place, fuse, outage, error)
          and start.whole.explains_at(fuse, outage, error) {
        start.is_suspect(fuse, outage, error) and log.only_whole_explains_at(fuse, outage, error)
      }
    } by {
      fuse_log.alike_places_agree(log.remaining, place, fuse, record, error)
      fuse_log.cuts_are_exact(log.remaining, fuse)
      fuse_log.cuts_are_exact(start.whole, fuse)
      cuts = start.whole.places[fuse].cuts()
      fewer = log.remaining.places[fuse].cuts()
      prove every cut in fewer { cuts.has(cut) }
      if every cut in cuts {
        if agreement.is_near(cut, outage, error) { fewer.has(cut) }
      } {
        agreement.only_near_cuts_matter(cuts, fewer, record, error)
      }
    }
  }
}

fn TrimmedLog.only_whole_explains_beyond(
  self,
  fuse: FuseId,
  outage: Span,
  error: ClockError,
) -> Bool {
  claim if result {
    any place: FuseId { @only_whole_explains_at(place, outage, error) }
  }

  claim if not result and @start is some(start) {
    every own in start.whole.operations {
      if start.whole.tree.feeds(fuse, own.fuse) and agreement.is_near(own.open, outage, error) {
        not @only_whole_explains_at(own.fuse, outage, error)
      }
    }
  }

  start = @start else return false
  record = Record { power: :off, span: outage }
  start.whole.operated_beyond(fuse, outage, error).any(place => {
    not @remaining.places[place].agrees(record, error)
      and start.whole.places[place].agrees(record, error)
  })
}

// A fast clock can put an outage after the start time though its fuse opened before it. With that
// operation left out, the outage could pair with some other fuse, and rule out its real place.
pub fn TrimmedLog.needs_left_out_operation(self, outage: Span, error: ClockError) -> Bool {
  claim result == any place: FuseId { @only_whole_explains_at(place, outage, error) }

  start = @start else return false
  record = Record { power: :off, span: outage }
  prove every place: FuseId {
    if @only_whole_explains_at(place, outage, error) {
      any fuse: FuseId {
        start.is_suspect(fuse, outage, error) and @only_whole_explains_at(fuse, outage, error)
      }
    }
  } by {
    place_has_suspect(self, place, outage, error)
  }

  first = start.left_out.partition_point(operation => outage.from - operation.open.to > error)
  recent = start.left_out[first..]
  recent.any(operation => {
    not agreement.rules_out(record, operation.open, error)
      and @only_whole_explains_beyond(operation.fuse, outage, error)
  })
}
