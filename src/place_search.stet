// Finds the places that records agree with, without trying every record at every place. A breaker
// may feed thousands of places, but at any one time most of them see the same operations.

part of fuse_log

import ./agreement { ClockError, Record }
import ./by_time { ByTime }
import ./fuse_operations { Operation }
import ./spans { Span }
import ./wiring { FuseId }

// Each operation near the span cut off both places, or neither.
pub spec fn FuseLog.are_alike(self, a: FuseId, b: FuseId, span: Span, error: ClockError) -> Bool {
  Int(a) < @places.items.size and Int(b) < @places.items.size and every operation in @operations {
    if agreement.is_nearby(operation.open, span, error) {
      @tree.feeds(operation.fuse, a) == @tree.feeds(operation.fuse, b)
    }
  }
}

pub proof fn alike_places_agree(
  log: FuseLog,
  a: FuseId,
  b: FuseId,
  record: Record,
  error: ClockError,
) {
  require log.are_alike(a, b, record.span, error)
  claim agreement.agrees(log.places[a].cuts, record, error)
    == agreement.agrees(log.places[b].cuts, record, error)

  cuts_are_exact(log, a)
  cuts_are_exact(log, b)
  near = log.places[a].cuts.filter(cut => agreement.is_nearby(cut, record.span, error))
  agreement.only_nearby_cuts_matter(log.places[a].cuts, near, record, error)
  agreement.only_nearby_cuts_matter(log.places[b].cuts, near, record, error)
}

// A place can only explain an outage if it's beyond such an operation's fuse.
fn could_have_begun(operation: Operation, outage: Span, error: ClockError) -> Bool {
  agreement.is_near(operation.open.from, outage.from, error)
    and not agreement.rules_out(Record { power: :off, span: outage }, operation.open, error)
}

// The fuse operated near the outage, and is at or beyond one that could have begun it.
pub spec fn FuseLog.is_stand_in(self, fuse: FuseId, outage: Span, error: ClockError) -> Bool {
  (any own in @operations {
    own.fuse == fuse and agreement.is_nearby(own.open, outage, error)
  })
    and any first in @operations {
      could_have_begun(first, outage, error) and @tree.feeds(first.fuse, fuse)
    }
}

pub proof fn place_has_stand_in(log: FuseLog, place: FuseId, outage: Span, error: ClockError) {
  require log.explains_at(place, outage, error)
  claim any last: FuseId {
    log.is_stand_in(last, outage, error)
      and log.are_alike(place, last, outage, error)
      and log.explains_at(last, outage, error)
  }

  near = log.operations.filter(operation => {
    agreement.is_nearby(operation.open, outage, error) and log.tree.feeds(operation.fuse, place)
  })

  prove any first in near { could_have_begun(first, outage, error) }

  // The last of those fuses before the place has the same cuts near the outage.
  one_feeder_is_last(log, place, near)
  if near.find_where(operation => near.all(other => log.tree.feeds(other.fuse, operation.fuse)))
      is some(at) {
    last = near[at].fuse
    alike_places_agree(log, place, last, Record { power: :off, span: outage }, error)
  }
}

// Returns the fuses at or beyond this one that operated near the span.
pub fn FuseLog.operated_beyond(self, fuse: FuseId, span: Span, error: ClockError) -> List<FuseId> {
  claim every operation in @operations {
    if @tree.feeds(fuse, operation.fuse) and agreement.is_nearby(operation.open, span, error) {
      result.has(operation.fuse)
    }
  }

  @branches[fuse].around(span, error).filter_map(operation => {
    if agreement.is_nearby(operation.open, span, error) { operation.fuse } else { none }
  })
}

// Returns the few places that are worth trying for an outage, perhaps with repeats. Each place that
// explains it saw the same operations as one of these.
pub fn FuseLog.stand_ins(self, outage: Span, error: ClockError) -> List<FuseId> {
  claim every place: FuseId {
    if @explains_at(place, outage, error) {
      any tried in result {
        @are_alike(place, tried, outage, error) and @explains_at(tried, outage, error)
      }
    }
  } by {
    place_has_stand_in(self, place, outage, error)
  }

  found = @opened_near(outage.from, error)
    .filter(first => could_have_begun(first, outage, error))
    .flat_map(first => @operated_beyond(first.fuse, outage, error))
  prove every fuse: FuseId {
    if @is_stand_in(fuse, outage, error) { found.has(fuse) }
  }

  found
}

pub fn FuseLog.explains_anywhere(self, outage: Span, error: ClockError) -> Bool {
  claim result == any place: FuseId { @explains_at(place, outage, error) }

  record = Record { power: :off, span: outage }
  @stand_ins(outage, error).any(place => @places[place].agrees(record, error))
}

// How a meter's records compare with one place. It takes just one of them to rule the place out.
type Fit = unknown | fits | ruled_out(Record)

spec fn Fit.is_true_of(self, cuts: [Span], records: [Record], error: ClockError) -> Bool {
  match self {
    :unknown => true
    :fits => every record in records { agreement.agrees(cuts, record, error) }
    :ruled_out(record) => records.has(record) and not agreement.agrees(cuts, record, error)
  }
}

fn Place.fit(self, records: [Record], error: ClockError) -> Fit {
  claim result is not :unknown and result.is_true_of(@cuts, records, error)

  against = records.first_where(record => not @agrees(record, error)) else return :fits
  :ruled_out(against)
}

// A place only differs from its feeder over a record that its own fuse operated near.
proof fn place_follows_feeder(log: FuseLog, place: FuseId, error: ClockError) {
  require Int(place) < log.places.items.size
  claim every record: Record {
    if log.tree.nodes[place].feeder is some(feeder)
        and not (any own in log.operations {
          own.fuse == place and agreement.is_nearby(own.open, record.span, error)
        }) {
      agreement.agrees(log.places[place].cuts, record, error)
        == agreement.agrees(log.places[feeder].cuts, record, error)
    }
  } by {
    if log.tree.nodes[place].feeder is some(feeder) {
      alike_places_agree(log, place, feeder, record, error)
    }
  }
}

// Skips the records whose answer is known from the feeder.
fn FuseLog.fit_at(
  self,
  place: FuseId,
  at_feeder: Fit,
  records: ByTime<Record>,
  error: ClockError,
) -> Fit {
  proved require Int(place) < @places.items.size
  proved require at_feeder is :unknown
    or (@tree.nodes[place].feeder is some(feeder)
      and @places.get(feeder) is some(there)
      and at_feeder.is_true_of(there.cuts, records.items, error))
  claim result is not :unknown and result.is_true_of(@places[place].cuts, records.items, error)

  proof place_follows_feeder(self, place, error)
  here = @places[place]
  branch = @branches[place]
  prove every own in @operations {
    if at_feeder is not :unknown and own.fuse == place { branch.items.has(own) }
  }

  match at_feeder {
    :fits => {
      for operation in branch.items {
        if operation.fuse != place { continue }
        fit = here.fit(records.around(operation.open, error), error)
        if fit is not :fits { return fit }
      }

      :fits
    }
    :ruled_out(record) => {
      could_differ = branch.around(record.span, error).any(operation => operation.fuse == place)
      if could_differ and here.agrees(record, error) {
        here.fit(records.items, error)
      } else {
        at_feeder
      }
    }
    :unknown => here.fit(records.items, error)
  }
}

// Returns, for each place, whether it agrees with all of the records.
pub fn FuseLog.places_that_fit(
  self,
  records: [Record],
  error: ClockError,
) -> SideTable<FuseId, Bool> {
  claim result.items.size == @places.items.size
  claim every place: FuseId {
    if @places.get(place) is some(there) {
      result[place] == every record in records { agreement.agrees(there.cuts, record, error) }
    }
  }

  indexed = by_time.of(copy records)
  var found = SideTable<FuseId, Fit>.filled(@places.items, :unknown)
  for at, place in @tree.top_down {
    invariant every done in @tree.top_down[..at] { found[done] is not :unknown }
    invariant every id: FuseId {
      if @places.get(id) is some(there) { found[id].is_true_of(there.cuts, indexed.items, error) }
    }

    at_feeder: Fit = if @tree.nodes[place].feeder is some(feeder) {
      found[feeder]
    } else {
      :unknown
    }

    found[place] = @fit_at(place, at_feeder, indexed, error)
  }

  SideTable<FuseId, Bool>.filled_by(found.items, fit => fit is :fits)
}
