// The recorded fuse operations, arranged by the places that each one cut off.
//
// The outages can't tell apart two transformers that are directly behind the same fuse, so a
// place is named by that fuse.

part place_search

import ./agreement { ClockError, Record }
import ./branches { Branch }
import ./fuse_operations { Operation }
import ./spans { Span }
import ./wiring { FuseId, Wiring }

// Each list of operations is in order of opening.
pub type Place {
  // The operations of the place's own fuse and of those upstream.
  pub readonly cuts: List<Span> = [],
  // The fuse that made each of the cuts.
  cut_by: List<FuseId> = [],
  longest_cut: Duration = 0s,
  // This place and all those downstream.
  pub readonly beyond: List<FuseId> = [],
  // The next place upstream.
  feeder: FuseId? = none,
}
  claim every later in 0..@cuts.size {
    every earlier in 0..later { @cuts[earlier].from <= @cuts[later].from }
  }
  claim every cut in @cuts { cut.length() <= @longest_cut }

// Operations are added in order of opening.
fn Place.add(edit self, operation: Operation) {
  require if @cuts.last() is some(latest) { latest.from <= operation.open.from }
  claim @beyond == old @beyond and @feeder == old @feeder
  claim every cut: Span {
    @cuts.has(cut) == ((old @cuts).has(cut) or cut == operation.open)
  }

  @cuts.push(operation.open)
  @cut_by.push(operation.fuse)
  @longest_cut = max(@longest_cut, operation.open.length())
}

// Returns the start and end of a run of cuts that has all those within the clock error of the span.
fn Place.cuts_around(self, span: Span, error: ClockError) -> (Int, Int) {
  claim 0 <= result.0 <= result.1 <= @cuts.size
  claim every at, cut in @cuts {
    if agreement.is_nearby(cut, span, error) { result.0 <= at < result.1 }
  }

  end = @cuts.partition_point(cut => cut.from - span.to <= error)
  start = @cuts[..end].partition_point(cut => span.from - cut.from - @longest_cut > error)
  (start, end)
}

// This takes little longer for a place with years of cuts, as it only reads those near the record.
pub fn Place.agrees(self, record: Record, error: ClockError) -> Bool {
  claim result == agreement.agrees(@cuts, record, error)

  (start, end) = @cuts_around(record.span, error)

  // A cut that's further off than the clock error can neither explain a record nor contradict it.
  proof agreement.only_nearby_cuts_matter(@cuts, @cuts[start..end], record, error)
  agreement.agrees(@cuts[start..end], record, error)
}

pub fn Place.is_cut_near(self, span: Span, error: ClockError) -> Bool {
  claim result == any cut in @cuts { agreement.is_nearby(cut, span, error) }

  (start, end) = @cuts_around(span, error)
  @cuts[start..end].any(cut => agreement.is_nearby(cut, span, error))
}

// Returns the operations that cut this place off within the clock error of the span, and perhaps
// some earlier ones.
pub fn Place.operations_around(self, span: Span, error: ClockError) -> List<Operation> {
  (start, end) = @cuts_around(span, error)
  List.filled_by(end - start, n => Operation { fuse: @cut_by[start + n], open: @cuts[start + n] })
}

pub type FuseLog {
  pub readonly operations: List<Operation>,
  pub readonly places: SideTable<FuseId, Place>,
  branches: SideTable<FuseId, Branch>,
  // Every place, each after its feeder.
  top_down: List<FuseId>,
}
  claim fuse_operations.is_in_order(@operations)
  // Each of a place's cuts is a logged operation of a fuse that the place is beyond.
  claim are_logged(@places.items, @operations)
  // And each such operation is one of its cuts.
  claim are_all_cut(@places, @operations)
  claim is_tree(@places) and has_right_feeders(@places)
  claim every place: FuseId { @top_down.has(place) == (Int(place) < @places.items.size) }
  claim branches.are_of(@branches, @places, @operations)

pub spec fn feeds(places: SideTable<FuseId, Place>, fuse: FuseId, place: FuseId) -> Bool {
  places.get(fuse) is some(upstream) and upstream.beyond.has(place)
}

pub spec fn is_cut(places: SideTable<FuseId, Place>, place: FuseId, cut: Span) -> Bool {
  places.get(place) is some(there) and there.cuts.has(cut)
}

spec fn are_all_cut(places: SideTable<FuseId, Place>, operations: [Operation]) -> Bool {
  opaque
  every operation in operations {
    every place: FuseId {
      if feeds(places, operation.fuse, place) { is_cut(places, place, operation.open) }
    }
  }
}

pub spec fn are_in_line(
  places: SideTable<FuseId, Place>,
  place: FuseId,
  feeder: FuseId,
  other: FuseId,
) -> Bool {
  if feeds(places, feeder, place) {
    Int(place) < places.items.size
      and (if feeds(places, other, feeder) { feeds(places, other, place) })
      and if feeds(places, other, place) {
        feeds(places, other, feeder) or feeds(places, feeder, other)
      }
  }
}

// The limit on its size says that every place has an id.
spec fn is_tree(places: SideTable<FuseId, Place>) -> Bool {
  opaque
  places.items.size <= 1 << 32 and every place: FuseId {
    every feeder: FuseId {
      every other: FuseId { are_in_line(places, place, feeder, other) }
    }
  }
}

// A place is fed by its own fuse, and by just the others that its feeder is.
spec fn has_right_feeders(places: SideTable<FuseId, Place>) -> Bool {
  opaque
  every place: FuseId {
    if places.get(place) is some(there) and there.feeder is some(feeder) {
      Int(feeder) < places.items.size and every other: FuseId {
        feeds(places, other, place) == (other == place or feeds(places, other, feeder))
      }
    }
  }
}

pub spec fn are_wired_alike(a: SideTable<FuseId, Place>, b: SideTable<FuseId, Place>) -> Bool {
  a.items.size == b.items.size and every place: FuseId {
    if Int(place) < a.items.size {
      a[place].beyond == b[place].beyond and a[place].feeder == b[place].feeder
    }
  }
}

spec fn is_beyond(places: [Place], position: Int, fuse: FuseId) -> Bool {
  places.get(Int(fuse)) is some(upstream) and any id in upstream.beyond { Int(id) == position }
}

spec fn are_logged(places: [Place], operations: [Operation]) -> Bool {
  every position, place in places {
    every cut in place.cuts {
      any operation in operations {
        operation.open == cut and is_beyond(places, position, operation.fuse)
      }
    }
  }
}

// Returns the places with no cuts yet.
fn lay_out(map: Wiring) -> SideTable<FuseId, Place> {
  claim result.items.size == map.fuses.size
  claim every place in result.items { place.cuts.size == 0 }
  claim every fuse: FuseId {
    every place: FuseId {
      if Int(fuse) < map.fuses.size and Int(place) < map.fuses.size {
        result[fuse].beyond.has(place) == map.path(place).has(fuse)
      }
    }
  }

  claim is_tree(result) and has_right_feeders(result)

  var places =
    SideTable<FuseId, Place>.filled_by(map.fuses, fuse => Place { feeder: fuse.upstream })
  for place: FuseId, _ in map.fuses {
    invariant every upstream: FuseId {
      every done: FuseId {
        if Int(upstream) < map.fuses.size {
          places[upstream].beyond.has(done) == (Int(done) < place and map.path(done).has(upstream))
        }
      }
    }

    spec before = places
    path = map.path(place)
    for at, fuse in path {
      invariant every upstream: FuseId {
        every id: FuseId {
          if Int(upstream) < map.fuses.size {
            places[upstream].beyond.has(id)
              == (before[upstream].beyond.has(id) or (id == place and path[..at].has(upstream)))
          }
        }
      }

      places[fuse].beyond.push(place)
    }
  }

  prove every place: FuseId {
    every feeder: FuseId {
      every other: FuseId { are_in_line(places, place, feeder, other) }
    }
  } by {
    if feeds(places, feeder, place) and Int(other) < map.fuses.size {
      wiring.feeders_are_in_line(map, map.path(place), map.path(feeder), map.path(other))
    }
  }

  prove every place: FuseId {
    if places.get(place) is some(there) and there.feeder is some(feeder) {
      Int(feeder) < places.items.size and every other: FuseId {
        feeds(places, other, place) == (other == place or feeds(places, other, feeder))
      }
    }
  } by {
    if places[place].feeder is some(feeder) {
      wiring.path_goes_on_from_feeder(map, map.path(place), map.path(feeder))
    }
  }

  places
}

// The cuts are the operations of these fuses: all of them, and no others.
spec fn are_cuts_of(cuts: [Span], fuses: [FuseId], logged: [Operation]) -> Bool {
  opaque
  (every cut in cuts {
    any operation in logged { operation.open == cut and fuses.has(operation.fuse) }
  })
    and every operation in logged {
      if fuses.has(operation.fuse) {
        any cut in cuts { fuse_operations.is_same_time(cut, operation.open) }
      }
    }
}

proof fn repeats_make_no_difference(
  cuts: [Span],
  fuses: [FuseId],
  operations: [Operation],
  logged: [Operation],
) {
  require are_cuts_of(cuts, fuses, operations) and fuse_operations.has_the_same(operations, logged)
  claim are_cuts_of(cuts, fuses, logged)
}

fn cut_off(edit places: SideTable<FuseId, Place>, operation: Operation) {
  claim is_cut_off(old places, places, (old places)[operation.fuse].beyond, operation.open)

  beyond = copy places[operation.fuse].beyond
  for place in beyond { places[place].add(operation) }
}

spec fn is_cut_off(
  before: SideTable<FuseId, Place>,
  after: SideTable<FuseId, Place>,
  dark: [FuseId],
  open: Span,
) -> Bool {
  before.items.size == after.items.size and every place: FuseId {
    if Int(place) < before.items.size {
      after[place].beyond == before[place].beyond
        and after[place].feeder == before[place].feeder
        and every cut: Span {
          after[place].cuts.has(cut)
            == (before[place].cuts.has(cut) or (cut == open and dark.has(place)))
        }
    }
  }
}

fn from_the_top(places: SideTable<FuseId, Place>) -> List<FuseId> {
  claim every place: FuseId { result.has(place) == (Int(place) < places.items.size) }

  var ids = List<FuseId>()
  for id, _ in places { ids.push(id) }
  ids.sorted_by(id => -places[id].beyond.size)
}

fn FuseLog.of(take places: SideTable<FuseId, Place>, take operations: List<Operation>) -> FuseLog {
  proved require fuse_operations.is_in_order(operations) and is_tree(places)
  proved require has_right_feeders(places)
  proved require every place in places.items { place.cuts.size == 0 }
  claim result.operations == old operations and are_wired_alike(old places, result.places)

  spec laid_out = places
  for at, operation in operations {
    invariant every place: FuseId {
      if Int(place) < laid_out.items.size {
        places[place].beyond == laid_out[place].beyond
          and places[place].feeder == laid_out[place].feeder
          and every cut: Span {
            places[place].cuts.has(cut) == any done in operations[..at] {
              done.open == cut and is_beyond(laid_out.items, Int(place), done.fuse)
            }
          }
      }
    }

    cut_off(edit places, operation)
  }

  FuseLog {
    branches: branches.of(places, operations),
    top_down: from_the_top(places),
    operations,
    places,
  }
}

pub proof fn cuts_are_exact(log: FuseLog, place: FuseId) {
  claim every cut: Span {
    is_cut(log.places, place, cut) == any operation in log.operations {
      operation.open == cut and feeds(log.places, operation.fuse, place)
    }
  }
}

pub fn FuseLog.new(map: Wiring, take logged: List<Operation>) -> FuseLog {
  // A place is cut off by just the fuses between it and the substation.
  claim every place: FuseId {
    if Int(place) < map.fuses.size {
      are_cuts_of(result.places[place].cuts, map.path(place), old logged)
    }
  }

  log = FuseLog.of(lay_out(map), fuse_operations.in_order(logged))
  prove every place: FuseId {
    if Int(place) < map.fuses.size {
      are_cuts_of(log.places[place].cuts, map.path(place), old logged)
    }
  } by {
    cuts_are_exact(log, place)

    repeats_make_no_difference(log.places[place].cuts, map.path(place), log.operations, old logged)
  }

  log
}

fn FuseLog.uncut_places(self) -> SideTable<FuseId, Place> {
  SideTable<FuseId, Place>.filled_by(@places.items, place => Place {
    beyond: place.beyond,
    feeder: place.feeder,
  })
}

pub fn FuseLog.without(self, dropped: [Operation]) -> FuseLog {
  claim are_wired_alike(@places, result.places)
  claim every operation: Operation {
    result.operations.has(operation) == (@operations.has(operation) and not dropped.has(operation))
  }

  is_dropped = Set.of(dropped)
  kept = @operations.filter(operation => not is_dropped.has(operation))
  FuseLog.of(@uncut_places(), kept)
}

// Returns the operations that opened within the clock error of the moment.
pub fn FuseLog.opened_near(self, moment: Moment, error: ClockError) -> [Operation] {
  claim every operation in @operations {
    if agreement.is_near(operation.open.from, moment, error) { result.has(operation) }
  }

  first = @operations.partition_point(operation => moment - operation.open.from > error)
  later = @operations[first..]
  later[..later.find_where(operation => operation.open.from - moment > error) else later.size]
}

pub spec fn FuseLog.explains_at(self, place: FuseId, outage: Span, error: ClockError) -> Bool {
  @places.get(place) is some(there) and agreement.explains(there.cuts, outage, error)
}

// Of some operations that cut a place off, there's one whose fuse all of the others feed.
proof fn one_feeder_is_last(log: FuseLog, place: FuseId, operations: [Operation]) {
  require operations.size > 0
  require every operation in operations { feeds(log.places, operation.fuse, place) }
  claim any last in operations {
    every other in operations { feeds(log.places, other.fuse, last.fuse) }
  }

  first = operations[0].fuse
  rest = operations[1..]
  prove are_in_line(log.places, place, first, first)
  if rest.size > 0 {
    one_feeder_is_last(log, place, rest)
    if rest.find_where(last => rest.all(other => feeds(log.places, other.fuse, last.fuse)))
        is some(at) {
      prove are_in_line(log.places, place, first, rest[at].fuse)
      prove every other in rest { are_in_line(log.places, first, rest[at].fuse, other.fuse) }
    }
  }
}
