// The recorded fuse operations, arranged by the places that each one cut off.

part fitting_places, stand_ins

import ./agreement { ClockError, Record }
import ./branches { Branch }
import ./by_time { ByTime }
import ./fuse_operations { Operation }
import ./fuse_tree { FuseTree }
import ./spans { Span }
import ./wiring { FuseId, Wiring }

// It has the operations of the place's own fuse and of those upstream.
pub data Place { operations: ByTime<Operation> }

// The times that the place was cut off.
pub spec fn Place.cuts(self) -> [Span] { @operations.items.map(operation => operation.open) }

// This takes little longer for a place with years of cuts, as it only reads those around the
// record.
pub fn Place.agrees(self, record: Record, error: ClockError) -> Bool {
  claim result == agreement.agrees(@cuts(), record, error)

  around = @operations.around(record.span, error)

  // A cut that's further off than the clock error can neither explain a record nor contradict it.
  spec fewer = around.map(operation => operation.open)
  proof agreement.only_near_cuts_matter(@cuts(), fewer, record, error)
  agreement.agrees(around, record, error)
}

pub type FuseLog {
  // The logs that are made from this one share its tree.
  pub readonly tree: Frozen<FuseTree>,
  pub readonly operations: List<Operation>,
  pub readonly places: SideTable<FuseId, Place>,
  branches: SideTable<FuseId, Branch>,
}
  claim fuse_operations.is_in_order(@operations)
  claim @places.items.size == @tree.nodes.items.size
  // Each of a place's cuts is a logged operation of a fuse that the place is beyond.
  claim are_logged(@tree, @places.items, @operations)
  // And each such operation is one of its cuts.
  claim are_all_cut(@tree, @places, @operations)
  claim branches.are_of(@branches, @tree, @operations)

pub spec fn is_cut(places: SideTable<FuseId, Place>, place: FuseId, cut: Span) -> Bool {
  places.get(place) is some(there) and there.cuts().has(cut)
}

spec fn are_all_cut(
  tree: FuseTree,
  places: SideTable<FuseId, Place>,
  operations: [Operation],
) -> Bool {
  opaque
  every operation in operations {
    every place: FuseId {
      if tree.feeds(operation.fuse, place) { is_cut(places, place, operation.open) }
    }
  }
}

spec fn is_beyond(tree: FuseTree, position: Int, fuse: FuseId) -> Bool {
  tree.nodes.get(fuse) is some(upstream) and any id in upstream.beyond { Int(id) == position }
}

spec fn are_logged(tree: FuseTree, places: [Place], operations: [Operation]) -> Bool {
  every position, place in places {
    every cut in place.cuts() {
      any operation in operations {
        operation.open == cut and is_beyond(tree, position, operation.fuse)
      }
    }
  }
}

// The cuts are the operations of these fuses: all of them, and no others.
spec fn are_cuts_of(cuts: [Span], fuses: [FuseId], logged: [Operation]) -> Bool {
  opaque
  (every cut in cuts {
    any operation in logged { operation.open == cut and fuses.has(operation.fuse) }
  })
    and every operation in logged {
      if fuses.has(operation.fuse) {
        any cut in cuts { fuse_operations.is_same_time(cut, operation.open) }
      }
    }
}

proof fn repeats_make_no_difference(
  cuts: [Span],
  fuses: [FuseId],
  operations: [Operation],
  logged: [Operation],
) {
  require are_cuts_of(cuts, fuses, operations) and fuse_operations.has_the_same(operations, logged)
  claim are_cuts_of(cuts, fuses, logged)
}

fn cut_off(edit places: SideTable<FuseId, Place>, dark: [FuseId], operation: Operation) {
  claim is_cut_off(old places, places, dark, operation.open)

  for place in dark { places[place].operations.add(operation) }
}

spec fn is_cut_off(
  before: SideTable<FuseId, Place>,
  after: SideTable<FuseId, Place>,
  dark: [FuseId],
  open: Span,
) -> Bool {
  before.items.size == after.items.size and every place: FuseId {
    if Int(place) < before.items.size {
      every cut: Span {
        after[place].cuts().has(cut)
          == (before[place].cuts().has(cut) or (cut == open and dark.has(place)))
      }
    }
  }
}

// Each place has room for just its own share of the operations. Behind a busy breaker, lists that
// were left to grow would take far more memory.
fn empty_places(tree: FuseTree, operations: [Operation]) -> SideTable<FuseId, Place> {
  claim result.items.size == tree.nodes.items.size
  claim every place in result.items { place.operations.items.size == 0 }

  var counts = SideTable<FuseId, Size>.filled(tree.nodes.items, 0)
  for operation in operations {
    for place in tree.nodes[operation.fuse].beyond { counts[place] += 1 }
  }

  SideTable<FuseId, Place>.filled_by(counts.items, count => {
    Place { operations: by_time.with_room(count) }
  })
}

fn FuseLog.of(take tree: Frozen<FuseTree>, take operations: List<Operation>) -> FuseLog {
  proved require fuse_operations.is_in_order(operations)
  claim result.operations == old operations and identical(result.tree, old tree)

  var places = empty_places(tree, operations)
  for at, operation in operations {
    invariant every place: FuseId {
      if Int(place) < tree.nodes.items.size {
        every cut: Span {
          places[place].cuts().has(cut) == any done in operations[..at] {
            done.open == cut and is_beyond(tree, Int(place), done.fuse)
          }
        }
      }
    }

    cut_off(edit places, tree.nodes[operation.fuse].beyond, operation)
  }

  FuseLog { branches: branches.of(tree, operations), tree, operations, places }
}

pub proof fn cuts_are_exact(log: FuseLog, place: FuseId) {
  claim every cut: Span {
    is_cut(log.places, place, cut) == any operation in log.operations {
      operation.open == cut and log.tree.feeds(operation.fuse, place)
    }
  }
}

pub fn FuseLog.new(map: Wiring, take logged: List<Operation>) -> FuseLog {
  // A place is cut off by just the fuses between it and the substation.
  claim every place: FuseId {
    if Int(place) < map.fuses.size {
      are_cuts_of(result.places[place].cuts(), map.path(place), old logged)
    }
  }

  log = FuseLog.of(Frozen.of(FuseTree(map)), fuse_operations.in_order(logged))
  prove every place: FuseId {
    if Int(place) < map.fuses.size {
      are_cuts_of(log.places[place].cuts(), map.path(place), old logged)
    }
  } by {
    cuts_are_exact(log, place)

    repeats_make_no_difference(
      log.places[place].cuts(),
      map.path(place),
      log.operations,
      old logged,
    )
  }

  log
}

pub fn FuseLog.without(self, dropped: [Operation]) -> FuseLog {
  claim identical(result.tree, @tree)
  claim every operation: Operation {
    result.operations.has(operation) == (@operations.has(operation) and not dropped.has(operation))
  }

  is_dropped = Set.of(dropped)
  kept = @operations.filter(operation => not is_dropped.has(operation))
  FuseLog.of(@tree, kept)
}

// Returns the operations that opened within the clock error of the moment.
pub fn FuseLog.opened_about(self, moment: Moment, error: ClockError) -> [Operation] {
  claim every operation in @operations {
    if agreement.could_coincide(operation.open.from, moment, error) { result.has(operation) }
  }

  first = @operations.partition_point(operation => moment - operation.open.from > error)
  later = @operations[first..]
  later[..later.find_where(operation => operation.open.from - moment > error) else later.size]
}

pub spec fn FuseLog.explains_at(self, place: FuseId, outage: Span, error: ClockError) -> Bool {
  @places.get(place) is some(there) and agreement.explains(there.cuts(), outage, error)
}
