// One opening and closing of a fuse, and the order that the log keeps them in.

import ./by_time { Timed }
import ./spans { Span }
import ./wiring { FuseId }

pub data Operation { fuse: FuseId, open: Span }

pub Operation is Timed {
  fn time(self) -> Span { @open }
}

// Copies of an operation have the same key, whatever offset they're written in.
pub fn Operation.key(self) -> (Moment, Moment, FuseId) { (@open.from, @open.to, @fuse) }

pub spec fn is_in_order(operations: [Operation]) -> Bool {
  every later in 0..operations.size {
    every earlier in 0..later { operations[earlier].open.from <= operations[later].open.from }
  }
}

// The offset that a time was written in makes no difference.
pub spec fn is_same_time(a: Span, b: Span) -> Bool { a.from == b.from and a.to == b.to }

pub spec fn has_the_same(operations: [Operation], logged: [Operation]) -> Bool {
  (every kept in operations { logged.has(kept) }) and every operation in logged {
    any kept in operations {
      kept.fuse == operation.fuse and is_same_time(kept.open, operation.open)
    }
  }
}

// Sorts operations by when they opened, and keeps one of any that's repeated.
pub fn in_order(take operations: List<Operation>) -> List<Operation> {
  claim is_in_order(result)
  claim has_the_same(result, old operations)

  operations.sort_by(operation => operation.key())
  operations.dedup_by(operation => operation.key())
  operations
}
