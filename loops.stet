// Refuses mounts whose parents or masters form a loop. No kernel has one, so such snapshots are
// damaged, or were taken at different times.

import ./ranking { Loop, rank_nodes }
import ./snapshot { BadLine, GroupNumber, Mount }

// Mounts in a loop of parents would cover each other, and none could ever be unmounted.
internal fn check_parents(mounts: [Mount]) fails BadLine {
  _ = rank_nodes(mounts.map(edge_to_parent)) catch found {
    fail mounts[found.positions[found.positions.size - 1]].bad_line(:parent_loop)
  }
}

fn edge_to_parent(mount: Mount) -> ((Text, u64), (Text, u64))? {
  ((mount.namespace, mount.id), (mount.namespace, try mount.parent))
}

// Numbers the groups so that each master comes before its slaves. In a loop of masters, unmounting
// a slave would reach its master.
internal fn rank_groups(mounts: [Mount]) -> Map<GroupNumber, Int> fails BadLine {
  claim if succeeds {
    every mount in mounts { is_below_master(result, mount) }
  }

  rank_nodes(mounts.map(edge_to_master)) catch found {
    fail mounts[found.positions[found.positions.size - 1]].bad_line(:master_loop)
  }
}

fn edge_to_master(mount: Mount) -> (GroupNumber, GroupNumber)? {
  (try mount.peer_group, try mount.slave_of)
}

internal fn is_below_master(ranks: Map<GroupNumber, Int>, mount: Mount) -> Bool {
  group = mount.peer_group else return true
  master = mount.slave_of else return true
  ranks.get(master) is some(above) and ranks.get(group) is some(below) and above < below
}
