// Refuses mounts whose parents or masters form a loop. No kernel has one, so such snapshots are
// damaged, or were taken at different times.

import ./ranking { following, rank_nodes }
import ./snapshot { BadLine, GroupNumber, Mount }

internal type Link = parent | master

// True if `to` is the parent of `from`, or is in the group that `from` is a slave of.
spec fn is_linked(link: Link, from: Mount, to: Mount) -> Bool {
  match link {
    :parent => from.namespace == to.namespace and from.parent == to.id
    :master => from.slave_of is some(master) and to.peer_group == master
  }
}

// True if following such links from the mount leads back to it.
internal spec fn is_in_loop(mounts: [Mount], link: Link, mount: Mount) -> Bool {
  any ring: List<Mount> { is_loop(mounts, link, ring) and ring.last() == mount }
}

spec fn is_loop(mounts: [Mount], link: Link, ring: [Mount]) -> Bool {
  every at in 0..ring.size {
    mounts.has(ring[at]) and is_linked(link, ring[at], ring[following(at, ring.size)])
  }
}

// Ranks each parent before its children, or refuses a loop of parents. Mounts in one would cover
// each other, and none could ever be unmounted.
internal fn rank_mounts(mounts: [Mount]) -> ProofOnly<Map<(Text, u64), Int>> fails BadLine {
  claim if succeeds {
    every mount in mounts { is_below_parent(result, mount) }
  }

  claim if succeeds {
    every mount: Mount { not is_in_loop(mounts, :parent, mount) }
  }

  claim if fails error {
    any mount in mounts {
      error == mount.bad_line(:parent_loop) and is_in_loop(mounts, :parent, mount)
    }
  }

  ranks = rank_nodes(mounts.map(edge_to_parent)) catch found {
    fail blame(mounts, found.positions, :parent).bad_line(:parent_loop)
  }

  prove every ring: List<Mount> {
    if is_loop(mounts, :parent, ring) { ring.size == 0 }
  } by {
    no_falling_loop(ring.map(mount => ranks.get((mount.namespace, mount.id)) else 0))
  }

  proof_only(ranks)
}

internal spec fn is_below_parent(ranks: Map<(Text, u64), Int>, mount: Mount) -> Bool {
  parent = mount.parent else return true
  ranks.get((mount.namespace, parent)) is some(above)
    and ranks.get((mount.namespace, mount.id)) is some(below)
    and above < below
}

fn edge_to_parent(mount: Mount) -> ((Text, u64), (Text, u64))? {
  ((mount.namespace, mount.id), (mount.namespace, try mount.parent))
}

// Ranks each master before its slaves, or refuses a loop of masters. In one, unmounting a slave
// would reach its master.
internal fn rank_groups(mounts: [Mount]) -> ProofOnly<Map<GroupNumber, Int>> fails BadLine {
  claim if succeeds {
    every mount in mounts { is_below_master(result, mount) }
  }

  claim if succeeds {
    every mount: Mount { not is_in_loop(mounts, :master, mount) }
  }

  claim if fails error {
    any mount in mounts {
      error == mount.bad_line(:master_loop) and is_in_loop(mounts, :master, mount)
    }
  }

  ranks = rank_nodes(mounts.map(edge_to_master)) catch found {
    fail blame(mounts, found.positions, :master).bad_line(:master_loop)
  }

  prove every ring: List<Mount> {
    if is_loop(mounts, :master, ring) { ring.size == 0 }
  } by {
    no_falling_loop(ring.map(mount => if mount.slave_of is some(n) {
      ranks.get(n) else 0
    } else {
      0
    }))
  }

  proof_only(ranks)
}

fn edge_to_master(mount: Mount) -> (GroupNumber, GroupNumber)? {
  (try mount.peer_group, try mount.slave_of)
}

internal spec fn is_below_master(ranks: Map<GroupNumber, Int>, mount: Mount) -> Bool {
  group = mount.peer_group else return true
  master = mount.slave_of else return true
  ranks.get(master) is some(above) and ranks.get(group) is some(below) and above < below
}

// Picks the mount that closes a loop.
fn blame(mounts: [Mount], positions: [Size], link: Link) -> Mount {
  proved require positions.size >= 1 and every position in positions { position < mounts.size }
  proved require every at in 0..positions.size {
    is_linked(link, mounts[positions[at]], mounts[positions[following(at, positions.size)]])
  }

  claim mounts.has(result) and is_in_loop(mounts, link, result)

  ring = positions.map(position => mounts[position])
  ring[ring.size - 1]
}

// Numbers can't fall at every hop around a loop.
proof fn no_falling_loop(ranks: [Int]) {
  require every at in 0..ranks.size { ranks[following(at, ranks.size)] < ranks[at] }
  claim ranks.size == 0

  prove every at in 0..ranks.size { ranks[at] <= ranks[0] }
}
