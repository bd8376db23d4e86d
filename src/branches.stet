// Finds the operations at or beyond a fuse that are near a given time, without visiting each place.

import ./by_time { ByTime }
import ./fuse_operations { Operation }
import ./fuse_tree { FuseTree }
import ./wiring { FuseId }

// The operations of one fuse and of all those beyond it, in order of opening.
pub type Branch = ByTime<Operation>

pub spec fn are_of(
  branches: SideTable<FuseId, Branch>,
  tree: FuseTree,
  operations: [Operation],
) -> Bool {
  opaque
  every fuse: FuseId {
    every operation in operations {
      if tree.feeds(fuse, operation.fuse) {
        branches.get(fuse) is some(branch) and branch.items.has(operation)
      }
    }
  }
}

pub fn of(tree: FuseTree, operations: [Operation]) -> SideTable<FuseId, Branch> {
  claim are_of(result, tree, operations)

  var own = SideTable<FuseId, List<Operation>>.filled(tree.nodes.items, [])
  for at, operation in operations {
    invariant every done in operations[..at] {
      own.get(done.fuse) is some(listed) and listed.has(done)
    }

    own[operation.fuse].push(operation)
  }

  SideTable<FuseId, Branch>.filled_by(tree.nodes.items, node => {
    by_time.of(node.beyond.flat_map(fuse => copy own[fuse]))
  })
}
