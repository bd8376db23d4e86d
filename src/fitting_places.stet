// Finds the places that agree with all of a meter's records, without trying every record at every
// place. It works down from the substation, since a place mostly has the same answer as its feeder.

part of fuse_log

import ./agreement { ClockError, Record }
import ./by_time { ByTime }
import ./spans { Span }
import ./wiring { FuseId }

// How a meter's records compare with one place. It takes just one of them to rule the place out.
type Fit = unknown | fits | ruled_out(Record)

spec fn Fit.is_true_of(self, cuts: [Span], records: [Record], error: ClockError) -> Bool {
  match self {
    :unknown => true
    :fits => every record in records { agreement.agrees(cuts, record, error) }
    :ruled_out(record) => records.has(record) and not agreement.agrees(cuts, record, error)
  }
}

fn Place.fit(self, records: [Record], error: ClockError) -> Fit {
  claim result is not :unknown and result.is_true_of(@cuts(), records, error)

  against = records.first_where(record => not @agrees(record, error)) else return :fits
  :ruled_out(against)
}

// A place only differs from its feeder over a record that its own fuse operated near.
proof fn place_follows_feeder(log: FuseLog, place: FuseId, error: ClockError) {
  require Int(place) < log.places.items.size
  claim every record: Record {
    if log.tree.nodes[place].feeder is some(feeder)
        and not (any own in log.operations {
          own.fuse == place and agreement.is_near(own.open, record.span, error)
        }) {
      agreement.agrees(log.places[place].cuts(), record, error)
        == agreement.agrees(log.places[feeder].cuts(), record, error)
    }
  } by {
    if log.tree.nodes[place].feeder is some(feeder) {
      alike_places_agree(log, place, feeder, record, error)
    }
  }
}

// Skips the records whose answer is known from the feeder.
fn FuseLog.fit_at(
  self,
  place: FuseId,
  at_feeder: Fit,
  records: ByTime<Record>,
  error: ClockError,
) -> Fit {
  proved require Int(place) < @places.items.size
  proved require at_feeder is :unknown
    or (@tree.nodes[place].feeder is some(feeder)
      and @places.get(feeder) is some(there)
      and at_feeder.is_true_of(there.cuts(), records.items, error))
  claim result is not :unknown and result.is_true_of(@places[place].cuts(), records.items, error)

  proof place_follows_feeder(self, place, error)
  here = @places[place]
  branch = @branches[place]
  prove every own in @operations {
    if at_feeder is not :unknown and own.fuse == place { branch.items.has(own) }
  }

  match at_feeder {
    :fits => {
      for operation in branch.items {
        if operation.fuse != place { continue }
        fit = here.fit(records.around(operation.open, error), error)
        if fit is not :fits { return fit }
      }

      :fits
    }
    :ruled_out(record) => {
      could_differ = branch.any_near(record.span, error, operation => operation.fuse == place)
      if could_differ and here.agrees(record, error) {
        here.fit(records.items, error)
      } else {
        at_feeder
      }
    }
    :unknown => here.fit(records.items, error)
  }
}

// Returns, for each place, whether it agrees with all of the records.
pub fn FuseLog.places_that_fit(
  self,
  records: [Record],
  error: ClockError,
) -> SideTable<FuseId, Bool> {
  claim result.items.size == @places.items.size
  claim every place: FuseId {
    if @places.get(place) is some(there) {
      result[place] == every record in records { agreement.agrees(there.cuts(), record, error) }
    }
  }

  indexed = by_time.of(copy records)
  var found = SideTable<FuseId, Fit>.filled(@places.items, :unknown)
  for at, place in @tree.top_down {
    invariant every done in @tree.top_down[..at] { found[done] is not :unknown }
    invariant every id: FuseId {
      if @places.get(id) is some(there) { found[id].is_true_of(there.cuts(), indexed.items, error) }
    }

    at_feeder: Fit = if @tree.nodes[place].feeder is some(feeder) {
      found[feeder]
    } else {
      :unknown
    }

    found[place] = @fit_at(place, at_feeder, indexed, error)
  }

  SideTable<FuseId, Bool>.filled_by(found.items, fit => fit is :fits)
}
