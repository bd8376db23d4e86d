// Finds the places that could explain an outage, without trying each one. A breaker may feed
// thousands of places, but at any one time most of them see the same operations, so a few can stand
// in for the rest.

part of fuse_log

import ./agreement { ClockError, Record }
import ./fuse_operations { Operation }
import ./fuse_tree
import ./spans { Span }
import ./wiring { FuseId }

// Each operation near the span cut off both places, or neither.
pub spec fn FuseLog.are_alike(self, a: FuseId, b: FuseId, span: Span, error: ClockError) -> Bool {
  Int(a) < @places.items.size and Int(b) < @places.items.size and every operation in @operations {
    if agreement.is_near(operation.open, span, error) {
      @tree.feeds(operation.fuse, a) == @tree.feeds(operation.fuse, b)
    }
  }
}

pub proof fn alike_places_agree(
  log: FuseLog,
  a: FuseId,
  b: FuseId,
  record: Record,
  error: ClockError,
) {
  require log.are_alike(a, b, record.span, error)
  claim agreement.agrees(log.places[a].cuts(), record, error)
    == agreement.agrees(log.places[b].cuts(), record, error)

  cuts_are_exact(log, a)
  cuts_are_exact(log, b)
  near = log.places[a].cuts().filter(cut => agreement.is_near(cut, record.span, error))
  agreement.only_near_cuts_matter(log.places[a].cuts(), near, record, error)
  agreement.only_near_cuts_matter(log.places[b].cuts(), near, record, error)
}

// A place can only explain an outage if it's beyond such an operation's fuse.
fn could_have_begun(operation: Operation, outage: Span, error: ClockError) -> Bool {
  agreement.could_coincide(operation.open.from, outage.from, error)
    and not agreement.rules_out(Record { power: :off, span: outage }, operation.open, error)
}

// The fuse operated near the outage, and is at or beyond one that could have begun it.
pub spec fn FuseLog.is_stand_in(self, fuse: FuseId, outage: Span, error: ClockError) -> Bool {
  (any own in @operations {
    own.fuse == fuse and agreement.is_near(own.open, outage, error)
  })
    and any first in @operations {
      could_have_begun(first, outage, error) and @tree.feeds(first.fuse, fuse)
    }
}

// Of some operations that cut a place off, there's one whose fuse all of the others feed.
proof fn one_feeder_is_last(log: FuseLog, place: FuseId, operations: [Operation]) {
  require operations.size > 0
  require every operation in operations { log.tree.feeds(operation.fuse, place) }
  claim any last in operations {
    every other in operations { log.tree.feeds(other.fuse, last.fuse) }
  }

  first = operations[0].fuse
  rest = operations[1..]
  prove fuse_tree.are_in_line(log.tree.nodes, place, first, first)
  if rest.size > 0 {
    one_feeder_is_last(log, place, rest)
    if rest.find_where(last => rest.all(other => log.tree.feeds(other.fuse, last.fuse)))
        is some(at) {
      prove fuse_tree.are_in_line(log.tree.nodes, place, first, rest[at].fuse)
      prove every other in rest {
        fuse_tree.are_in_line(log.tree.nodes, first, rest[at].fuse, other.fuse)
      }
    }
  }
}

pub proof fn place_has_stand_in(log: FuseLog, place: FuseId, outage: Span, error: ClockError) {
  require log.explains_at(place, outage, error)
  claim any last: FuseId {
    log.is_stand_in(last, outage, error)
      and log.are_alike(place, last, outage, error)
      and log.explains_at(last, outage, error)
  }

  near = log.operations.filter(operation => {
    agreement.is_near(operation.open, outage, error) and log.tree.feeds(operation.fuse, place)
  })

  prove any first in near { could_have_begun(first, outage, error) }

  // The last of those fuses before the place has the same cuts near the outage.
  one_feeder_is_last(log, place, near)
  if near.find_where(operation => near.all(other => log.tree.feeds(other.fuse, operation.fuse)))
      is some(at) {
    last = near[at].fuse
    alike_places_agree(log, place, last, Record { power: :off, span: outage }, error)
  }
}

// Returns the fuses at or beyond this one that operated near the span.
pub fn FuseLog.operated_beyond(self, fuse: FuseId, span: Span, error: ClockError) -> List<FuseId> {
  claim every operation in @operations {
    if @tree.feeds(fuse, operation.fuse) and agreement.is_near(operation.open, span, error) {
      result.has(operation.fuse)
    }
  }

  @branches[fuse].map_near(span, error, operation => operation.fuse)
}

// Returns the few places that are worth trying for an outage, perhaps with repeats. Each place that
// explains it saw the same operations as one of these.
pub fn FuseLog.stand_ins(self, outage: Span, error: ClockError) -> List<FuseId> {
  claim every place: FuseId {
    if @explains_at(place, outage, error) {
      any tried in result {
        @are_alike(place, tried, outage, error) and @explains_at(tried, outage, error)
      }
    }
  } by {
    place_has_stand_in(self, place, outage, error)
  }

  found = @opened_about(outage.from, error)
    .filter(first => could_have_begun(first, outage, error))
    .flat_map(first => @operated_beyond(first.fuse, outage, error))
  prove every fuse: FuseId {
    if @is_stand_in(fuse, outage, error) { found.has(fuse) }
  }

  found
}

pub fn FuseLog.explains_anywhere(self, outage: Span, error: ClockError) -> Bool {
  claim result == any place: FuseId { @explains_at(place, outage, error) }

  record = Record { power: :off, span: outage }
  @stand_ins(outage, error).any(place => @places[place].agrees(record, error))
}
