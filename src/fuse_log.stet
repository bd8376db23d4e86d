// The recorded fuse operations, arranged by the places that each one cut off.

part fitting_places, stand_ins

import ./agreement { ClockError, Record }
import ./branches { Branch }
import ./fuse_operations { Operation }
import ./fuse_tree { FuseTree }
import ./spans { Span }
import ./wiring { FuseId, Wiring }

// Each list of operations is in order of opening.
pub type Place {
  // The operations of the place's own fuse and of those upstream.
  pub readonly cuts: List<Span> = [],
  // The fuse that made each of the cuts.
  cut_by: List<FuseId> = [],
  longest_cut: Duration = 0s,
}
  claim every later in 0..@cuts.size {
    every earlier in 0..later { @cuts[earlier].from <= @cuts[later].from }
  }
  claim every cut in @cuts { cut.length() <= @longest_cut }

// Operations are added in order of opening.
fn Place.add(edit self, operation: Operation) {
  require if @cuts.last() is some(latest) { latest.from <= operation.open.from }
  claim every cut: Span {
    @cuts.has(cut) == ((old @cuts).has(cut) or cut == operation.open)
  }

  @cuts.push(operation.open)
  @cut_by.push(operation.fuse)
  @longest_cut = max(@longest_cut, operation.open.length())
}

// Returns the start and end of a run of cuts that has all those within the clock error of the span.
fn Place.cuts_around(self, span: Span, error: ClockError) -> (Int, Int) {
  claim 0 <= result.0 <= result.1 <= @cuts.size
  claim every at, cut in @cuts {
    if agreement.is_near(cut, span, error) { result.0 <= at < result.1 }
  }

  end = @cuts.partition_point(cut => cut.from - span.to <= error)
  start = @cuts[..end].partition_point(cut => span.from - cut.from - @longest_cut > error)
  (start, end)
}

// This takes little longer for a place with years of cuts, as it only reads those near the record.
pub fn Place.agrees(self, record: Record, error: ClockError) -> Bool {
  claim result == agreement.agrees(@cuts, record, error)

  (start, end) = @cuts_around(record.span, error)

  // A cut that's further off than the clock error can neither explain a record nor contradict it.
  proof agreement.only_near_cuts_matter(@cuts, @cuts[start..end], record, error)
  agreement.agrees(@cuts[start..end], record, error)
}

pub fn Place.is_cut_near(self, span: Span, error: ClockError) -> Bool {
  claim result == any cut in @cuts { agreement.is_near(cut, span, error) }

  (start, end) = @cuts_around(span, error)
  @cuts[start..end].any(cut => agreement.is_near(cut, span, error))
}

// Returns the operations that cut this place off within the clock error of the span, and perhaps
// some earlier ones.
pub fn Place.operations_around(self, span: Span, error: ClockError) -> List<Operation> {
  (start, end) = @cuts_around(span, error)
  List.filled_by(end - start, n => Operation { fuse: @cut_by[start + n], open: @cuts[start + n] })
}

pub type FuseLog {
  // The logs that are made from this one share its tree.
  pub readonly tree: Frozen<FuseTree>,
  pub readonly operations: List<Operation>,
  pub readonly places: SideTable<FuseId, Place>,
  branches: SideTable<FuseId, Branch>,
}
  claim fuse_operations.is_in_order(@operations)
  claim @places.items.size == @tree.nodes.items.size
  // Each of a place's cuts is a logged operation of a fuse that the place is beyond.
  claim are_logged(@tree, @places.items, @operations)
  // And each such operation is one of its cuts.
  claim are_all_cut(@tree, @places, @operations)
  claim branches.are_of(@branches, @tree, @operations)

pub spec fn is_cut(places: SideTable<FuseId, Place>, place: FuseId, cut: Span) -> Bool {
  places.get(place) is some(there) and there.cuts.has(cut)
}

spec fn are_all_cut(
  tree: FuseTree,
  places: SideTable<FuseId, Place>,
  operations: [Operation],
) -> Bool {
  opaque
  every operation in operations {
    every place: FuseId {
      if tree.feeds(operation.fuse, place) { is_cut(places, place, operation.open) }
    }
  }
}

spec fn is_beyond(tree: FuseTree, position: Int, fuse: FuseId) -> Bool {
  tree.nodes.get(fuse) is some(upstream) and any id in upstream.beyond { Int(id) == position }
}

spec fn are_logged(tree: FuseTree, places: [Place], operations: [Operation]) -> Bool {
  every position, place in places {
    every cut in place.cuts {
      any operation in operations {
        operation.open == cut and is_beyond(tree, position, operation.fuse)
      }
    }
  }
}

// The cuts are the operations of these fuses: all of them, and no others.
spec fn are_cuts_of(cuts: [Span], fuses: [FuseId], logged: [Operation]) -> Bool {
  opaque
  (every cut in cuts {
    any operation in logged { operation.open == cut and fuses.has(operation.fuse) }
  })
    and every operation in logged {
      if fuses.has(operation.fuse) {
        any cut in cuts { fuse_operations.is_same_time(cut, operation.open) }
      }
    }
}

proof fn repeats_make_no_difference(
  cuts: [Span],
  fuses: [FuseId],
  operations: [Operation],
  logged: [Operation],
) {
  require are_cuts_of(cuts, fuses, operations) and fuse_operations.has_the_same(operations, logged)
  claim are_cuts_of(cuts, fuses, logged)
}

fn cut_off(edit places: SideTable<FuseId, Place>, dark: [FuseId], operation: Operation) {
  claim is_cut_off(old places, places, dark, operation.open)

  for place in dark { places[place].add(operation) }
}

spec fn is_cut_off(
  before: SideTable<FuseId, Place>,
  after: SideTable<FuseId, Place>,
  dark: [FuseId],
  open: Span,
) -> Bool {
  before.items.size == after.items.size and every place: FuseId {
    if Int(place) < before.items.size {
      every cut: Span {
        after[place].cuts.has(cut)
          == (before[place].cuts.has(cut) or (cut == open and dark.has(place)))
      }
    }
  }
}

fn FuseLog.of(take tree: Frozen<FuseTree>, take operations: List<Operation>) -> FuseLog {
  proved require fuse_operations.is_in_order(operations)
  claim result.operations == old operations and identical(result.tree, old tree)

  var places = SideTable<FuseId, Place>.filled(tree.nodes.items, Place {})
  for at, operation in operations {
    invariant every place: FuseId {
      if Int(place) < tree.nodes.items.size {
        every cut: Span {
          places[place].cuts.has(cut) == any done in operations[..at] {
            done.open == cut and is_beyond(tree, Int(place), done.fuse)
          }
        }
      }
    }

    cut_off(edit places, tree.nodes[operation.fuse].beyond, operation)
  }

  FuseLog { branches: branches.of(tree, operations), tree, operations, places }
}

pub proof fn cuts_are_exact(log: FuseLog, place: FuseId) {
  claim every cut: Span {
    is_cut(log.places, place, cut) == any operation in log.operations {
      operation.open == cut and log.tree.feeds(operation.fuse, place)
    }
  }
}

pub fn FuseLog.new(map: Wiring, take logged: List<Operation>) -> FuseLog {
  // A place is cut off by just the fuses between it and the substation.
  claim every place: FuseId {
    if Int(place) < map.fuses.size {
      are_cuts_of(result.places[place].cuts, map.path(place), old logged)
    }
  }

  log = FuseLog.of(Frozen.of(FuseTree(map)), fuse_operations.in_order(logged))
  prove every place: FuseId {
    if Int(place) < map.fuses.size {
      are_cuts_of(log.places[place].cuts, map.path(place), old logged)
    }
  } by {
    cuts_are_exact(log, place)

    repeats_make_no_difference(log.places[place].cuts, map.path(place), log.operations, old logged)
  }

  log
}

pub fn FuseLog.without(self, dropped: [Operation]) -> FuseLog {
  claim identical(result.tree, @tree)
  claim every operation: Operation {
    result.operations.has(operation) == (@operations.has(operation) and not dropped.has(operation))
  }

  is_dropped = Set.of(dropped)
  kept = @operations.filter(operation => not is_dropped.has(operation))
  FuseLog.of(@tree, kept)
}

// Returns the operations that opened within the clock error of the moment.
pub fn FuseLog.opened_about(self, moment: Moment, error: ClockError) -> [Operation] {
  claim every operation in @operations {
    if agreement.could_coincide(operation.open.from, moment, error) { result.has(operation) }
  }

  first = @operations.partition_point(operation => moment - operation.open.from > error)
  later = @operations[first..]
  later[..later.find_where(operation => operation.open.from - moment > error) else later.size]
}

pub spec fn FuseLog.explains_at(self, place: FuseId, outage: Span, error: ClockError) -> Bool {
  @places.get(place) is some(there) and agreement.explains(there.cuts, outage, error)
}
