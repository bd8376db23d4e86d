// Which fuses feed which places, laid out so that it can be searched from the substation down.
//
// The outages can't tell apart two transformers that are directly behind the same fuse, so a
// place is named by that fuse.

import ./wiring { FuseId, Wiring }

pub data Node {
  // This place and all those downstream.
  beyond: List<FuseId> = [],
  // The next place upstream.
  feeder: FuseId?,
}

pub type FuseTree {
  pub readonly nodes: SideTable<FuseId, Node>,
  // Every place, each after its feeder.
  pub readonly top_down: List<FuseId>,
}
  claim is_tree(@nodes) and has_right_feeders(@nodes)
  claim every place: FuseId { @top_down.has(place) == (Int(place) < @nodes.items.size) }

pub spec fn FuseTree.feeds(self, fuse: FuseId, place: FuseId) -> Bool { feeds(@nodes, fuse, place) }

spec fn feeds(nodes: SideTable<FuseId, Node>, fuse: FuseId, place: FuseId) -> Bool {
  nodes.get(fuse) is some(upstream) and upstream.beyond.has(place)
}

pub spec fn are_in_line(
  nodes: SideTable<FuseId, Node>,
  place: FuseId,
  feeder: FuseId,
  other: FuseId,
) -> Bool {
  if feeds(nodes, feeder, place) {
    Int(place) < nodes.items.size
      and (if feeds(nodes, other, feeder) { feeds(nodes, other, place) })
      and if feeds(nodes, other, place) {
        feeds(nodes, other, feeder) or feeds(nodes, feeder, other)
      }
  }
}

// The limit on its size says that every place has an id.
spec fn is_tree(nodes: SideTable<FuseId, Node>) -> Bool {
  opaque
  nodes.items.size <= 1 << 32 and every place: FuseId {
    every feeder: FuseId {
      every other: FuseId { are_in_line(nodes, place, feeder, other) }
    }
  }
}

// A place is fed by its own fuse, and by just the others that its feeder is.
spec fn has_right_feeders(nodes: SideTable<FuseId, Node>) -> Bool {
  opaque
  every place: FuseId {
    if nodes.get(place) is some(there) and there.feeder is some(feeder) {
      Int(feeder) < nodes.items.size and every other: FuseId {
        feeds(nodes, other, place) == (other == place or feeds(nodes, other, feeder))
      }
    }
  }
}

fn lay_out(map: Wiring) -> SideTable<FuseId, Node> {
  claim result.items.size == map.fuses.size
  claim every fuse: FuseId {
    every place: FuseId {
      if Int(fuse) < map.fuses.size and Int(place) < map.fuses.size {
        result[fuse].beyond.has(place) == map.path(place).has(fuse)
      }
    }
  }

  claim is_tree(result) and has_right_feeders(result)

  var nodes = SideTable<FuseId, Node>.filled_by(map.fuses, fuse => Node { feeder: fuse.upstream })
  for place: FuseId, _ in map.fuses {
    invariant every upstream: FuseId {
      every done: FuseId {
        if Int(upstream) < map.fuses.size {
          nodes[upstream].beyond.has(done) == (Int(done) < place and map.path(done).has(upstream))
        }
      }
    }

    spec before = nodes
    path = map.path(place)
    for at, fuse in path {
      invariant every upstream: FuseId {
        every id: FuseId {
          if Int(upstream) < map.fuses.size {
            nodes[upstream].beyond.has(id)
              == (before[upstream].beyond.has(id) or (id == place and path[..at].has(upstream)))
          }
        }
      }

      nodes[fuse].beyond.push(place)
    }
  }

  prove every place: FuseId {
    every feeder: FuseId {
      every other: FuseId { are_in_line(nodes, place, feeder, other) }
    }
  } by {
    if feeds(nodes, feeder, place) and Int(other) < map.fuses.size {
      wiring.feeders_are_in_line(map, map.path(place), map.path(feeder), map.path(other))
    }
  }

  prove every place: FuseId {
    if nodes.get(place) is some(there) and there.feeder is some(feeder) {
      Int(feeder) < nodes.items.size and every other: FuseId {
        feeds(nodes, other, place) == (other == place or feeds(nodes, other, feeder))
      }
    }
  } by {
    if nodes[place].feeder is some(feeder) {
      wiring.path_goes_on_from_feeder(map, map.path(place), map.path(feeder))
    }
  }

  nodes
}

fn from_the_top(nodes: SideTable<FuseId, Node>) -> List<FuseId> {
  claim every place: FuseId { result.has(place) == (Int(place) < nodes.items.size) }

  var ids = List<FuseId>()
  for id, _ in nodes { ids.push(id) }
  ids.sorted_by(id => -nodes[id].beyond.size)
}

pub fn FuseTree.new(map: Wiring) -> FuseTree {
  claim result.nodes.items.size == map.fuses.size
  claim every fuse: FuseId {
    every place: FuseId {
      if Int(fuse) < map.fuses.size and Int(place) < map.fuses.size {
        result.feeds(fuse, place) == map.path(place).has(fuse)
      }
    }
  }

  nodes = lay_out(map)
  FuseTree { top_down: from_the_top(nodes), nodes }
}
