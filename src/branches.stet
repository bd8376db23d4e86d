// Finds the operations at or beyond a fuse that are near a given time, without visiting each place.

import ./agreement { ClockError }
import ./fuse_log { Operation, Place }
import ./spans { Span }
import ./wiring { FuseId }

// The operations of one fuse and of all those beyond it, in order of opening.
pub type Branch { pub readonly operations: List<Operation>, longest: Duration }
  claim fuse_log.is_in_order(@operations)
  claim every operation in @operations { operation.open.length() <= @longest }

fn Branch.new(take operations: List<Operation>) -> Branch {
  claim every operation in old operations { result.operations.has(operation) }

  operations.sort_by(operation => operation.open.from)
  longest = operations.map(operation => operation.open.length()).max() else 0s
  Branch { operations, longest }
}

// Returns the operations within the clock error of the span, and perhaps some earlier ones.
pub fn Branch.around(self, span: Span, error: ClockError) -> [Operation] {
  claim every operation in @operations {
    if agreement.is_nearby(operation.open, span, error) { result.has(operation) }
  }

  opened = @operations[..@operations.partition_point(next => next.open.from - span.to <= error)]
  opened[opened.partition_point(past => span.from - past.open.from - @longest > error)..]
}

pub spec fn are_of(
  branches: SideTable<FuseId, Branch>,
  places: SideTable<FuseId, Place>,
  operations: [Operation],
) -> Bool {
  opaque
  every fuse: FuseId {
    every operation in operations {
      if fuse_log.feeds(places, fuse, operation.fuse) {
        branches.get(fuse) is some(branch) and branch.operations.has(operation)
      }
    }
  }
}

pub fn of(places: SideTable<FuseId, Place>, operations: [Operation]) -> SideTable<FuseId, Branch> {
  claim are_of(result, places, operations)

  var own = SideTable<FuseId, List<Operation>>.filled(places.items, [])
  for at, operation in operations {
    invariant every done in operations[..at] {
      own.get(done.fuse) is some(listed) and listed.has(done)
    }

    own[operation.fuse].push(operation)
  }

  SideTable<FuseId, Branch>.filled_by(places.items, place => {
    Branch(place.beyond.flat_map(fuse => copy own[fuse]))
  })
}
