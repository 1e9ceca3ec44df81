// Refuses mounts whose parents or masters form a loop. No kernel has one, so such snapshots are
// damaged, or were taken at different times.

import graph
import ./snapshot { BadLine, GroupNumber, Mount }

// Mounts in a loop of parents would cover each other, and none could ever be unmounted.
internal fn check_parents(mounts: [Mount]) fails BadLine {
  _ = order_or_blame(mounts, :parent_loop, mount => {
    ((mount.namespace, mount.id), (mount.namespace, try mount.parent))
  })
}

// Numbers the groups so that each master comes before its slaves. In a loop of masters, unmounting
// a slave would reach its master.
internal fn rank_groups(mounts: [Mount]) -> Map<GroupNumber, Int> fails BadLine {
  claim if succeeds {
    every mount in mounts { is_below_master(result, mount) }
  }

  order = order_or_blame(mounts, :master_loop, mount => (try mount.peer_group, try mount.slave_of))
  var ranks = Map<GroupNumber, Int>()
  for rank, group in order { ranks[group] = rank }

  // dependency_order has no claims, so its answer is checked.
  if not mounts.all(mount => is_below_master(ranks, mount)) { panic("groups are out of order") }
  ranks
}

internal fn is_below_master(ranks: Map<GroupNumber, Int>, mount: Mount) -> Bool {
  group = mount.peer_group else return true
  master = mount.slave_of else return true
  ranks.get(master) is some(above) and ranks.get(group) is some(below) and above < below
}

// Each mount may add an edge to a graph. Returns the nodes, each after those that it points to, or
// else blames a line whose edge is part of a loop.
fn order_or_blame<Node: Key + Copy + Owned>(
  mounts: [Mount],
  problem: snapshot.Problem,
  edge_of: fn(Mount) -> (Node, Node)?,
) -> List<Node> fails BadLine {
  edges = mounts.filter_map(mount => edge_of(mount))
  var nodes = Set<Node>()
  for (from, to) in edges {
    nodes.add(from)
    nodes.add(to)
  }

  match graph.dependency_order(nodes.keys(), edges) {
    :sorted(order) => order
    :cycle(cycle) => {
      edge = (cycle[cycle.size - 1], cycle[0])
      culprit =
        mounts.first_where(mount => edge_of(mount) == edge) else panic("an edge comes from a mount")
      fail culprit.bad_line(problem)
    }
  }
}
