// Finds the operations at or beyond a fuse that are near a given time, without visiting each place.

import ./agreement { ClockError }
import ./fuse_log { FuseLog, Operation }
import ./spans { Span }
import ./wiring { FuseId }

// The operations of one fuse and of all those beyond it, in order of opening.
pub type Branch { pub readonly operations: List<Operation>, longest: Duration }

fn Branch.new(take operations: List<Operation>) -> Branch {
  operations.sort_by(operation => operation.open.from)
  longest = operations.map(operation => operation.open.length()).max() else 0s
  Branch { operations, longest }
}

// Returns the operations within the clock error of the span, and perhaps some earlier ones.
pub fn Branch.around(self, span: Span, error: ClockError) -> [Operation] {
  opened = @operations[..@operations.partition_point(next => next.open.from - span.to <= error)]
  opened[opened.partition_point(past => span.from - past.open.from - @longest > error)..]
}

pub fn of(log: FuseLog) -> SideTable<FuseId, Branch> {
  var own = SideTable<FuseId, List<Operation>>.filled(log.places.items, [])
  for operation in log.operations { own[operation.fuse].push(operation) }

  SideTable<FuseId, Branch>.filled_by(log.places.items, place => {
    Branch(place.beyond.flat_map(fuse => copy own[fuse]))
  })
}
