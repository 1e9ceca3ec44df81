// Works out, from snapshots of mount trees, every copy that one unmount would remove, and plans the
// unmount of whole trees.

pub module

part folder, folder_rules, reach, lemmas, refusal, refusal_rules
part plan, plan_rules, wanted, steps, turns, waits, plan_lemmas, step_lemmas
part overlaps, overlap_lemmas, burials, burial_lemmas

import grants
import idmap { Groups, Id, IdMap, NamedIdMap }
import io
import system
import ./loops
import ./snapshot { BadLine, GroupNumber, Mount, NoMounts, Problem, parse_snapshot }

// An id only has to be unique in its namespace, but a group's number is the same in all of them.
pub type MountName = (Text, u64)

type Group { number: GroupNumber }

// The mounts of all the namespaces, and the links between them.
pub type Snapshots {
  mounts: NamedIdMap<MountName, Mount>,
  groups: NamedIdMap<GroupNumber, Group>,
  children: Groups<Mount, Mount>,
  peers: Groups<Group, Mount>,
  slaves: Groups<Group, Mount>,
  // A master ranks before its slaves, and a parent before its children. These are how proofs know
  // that neither forms a loop.
  group_ranks: ProofOnly<Map<GroupNumber, Int>>,
  mount_ranks: ProofOnly<Map<MountName, Int>>,
  // The names in the folder that a load didn't read, in byte order.
  pub readonly passed_over: List<Text> = [],
}
  claim are_named_rightly(@mounts)
  claim @children.joins(@mounts.by_id, @mounts.by_id)
  claim @peers.joins(@groups.by_id, @mounts.by_id) and @slaves.joins(@groups.by_id, @mounts.by_id)

  // The links say just what the lines did.
  claim every id: Id<Mount> {
    if @mounts.get(id) is some(mount) {
      @children.owner_of(id) == parent_of(@mounts, mount)
        and is_group(@groups, @peers.owner_of(id), mount.peer_group)
        and is_group(@groups, @slaves.owner_of(id), mount.slave_of)
    }
  }

  // No group is its own master, at any distance.
  claim every id: Id<Mount> {
    if @mounts.get(id) is some(mount) { loops.is_below_master(@group_ranks, mount) }
  }

  // No mount is its own ancestor.
  claim every id: Id<Mount> {
    if @mounts.get(id) is some(mount) { loops.is_below_parent(@mount_ranks, mount) }
  }

spec fn are_named_rightly(mounts: NamedIdMap<MountName, Mount>) -> Bool {
  (every id: Id<Mount> {
    if mounts.get(id) is some(mount) { mounts.find((mount.namespace, mount.id)) == id }
  })
    and every name: MountName {
      if mounts.find(name) is some(id) {
        mounts.get(id) is some(mount) and (mount.namespace, mount.id) == name
      }
    }
}

spec fn is_group(
  groups: NamedIdMap<GroupNumber, Group>,
  link: Id<Group>?,
  number: GroupNumber?,
) -> Bool {
  if number is some(n) {
    link is some(id) and groups.find(n) == id and groups.get(id)?.number == n
  } else {
    link is none
  }
}

// Links the mounts of any number of namespaces, which can be in any order.
pub fn Snapshots.of(all: [Mount]) -> Snapshots fails BadLine {
  claim never panics
  claim terminates
  claim if succeeds { result.holds_just(all) }

  // Mounts are refused just when one has a fault, and the error names such a mount and its fault.
  claim if succeeds {
    every at in 0..all.size {
      every problem: Problem { not has_fault(all, at, problem) }
    }
  }

  claim if fails error { names_a_fault(all, error) }

  mounts = name_mounts(all)
  mount_ranks = loops.rank_mounts(all)
  group_ranks = loops.rank_groups(all)
  var groups = NamedIdMap<GroupNumber, Group>.new()
  var children = Groups<Mount, Mount>.new()
  var peers = Groups<Group, Mount>.new(), slaves = Groups<Group, Mount>.new()
  ids = mounts.by_id.ids()
  for at, id in ids {
    invariant are_numbered_rightly(groups)
    invariant children.joins(mounts.by_id, mounts.by_id)
    invariant peers.joins(groups.by_id, mounts.by_id) and slaves.joins(groups.by_id, mounts.by_id)
    invariant every i in 0..at {
      children.owner_of(ids[i]) == parent_of(mounts, mounts.at(ids[i]))
        and is_group(groups, peers.owner_of(ids[i]), mounts.at(ids[i]).peer_group)
        and is_group(groups, slaves.owner_of(ids[i]), mounts.at(ids[i]).slave_of)
    }

    invariant every i in at..ids.size {
      children.owner_of(ids[i]) is none
        and peers.owner_of(ids[i]) is none
        and slaves.owner_of(ids[i]) is none
    }

    mount = mounts.at(id)
    if parent_of(mounts, mount) is some(parent) { children.put(parent, id) }
    if mount.peer_group is some(number) { peers.put(find_or_add_group(edit groups, number), id) }
    if mount.slave_of is some(number) { slaves.put(find_or_add_group(edit groups, number), id) }
  }

  Snapshots { mounts, groups, children, peers, slaves, group_ranks, mount_ranks }
}

// True if the snapshots have each of these mounts, and no other.
spec fn Snapshots.holds_just(self, all: [Mount]) -> Bool {
  (every mount in all { @get(mount.namespace, mount.id) == mount }) and every namespace: Text {
    every id: u64 {
      if @get(namespace, id) is some(mount) { all.has(mount) }
    }
  }
}

// True if the mount at this position has the problem. The parser finds those of a single line.
spec fn has_fault(all: [Mount], at: Int, problem: Problem) -> Bool {
  mount = all.get(at) else return false
  match problem {
    :duplicate_id => any earlier in 0..at {
      all[earlier].namespace == mount.namespace and all[earlier].id == mount.id
    }
    :parent_loop => loops.is_in_loop(all, :parent, mount)
    :master_loop => loops.is_in_loop(all, :master, mount)
    else => false
  }
}

spec fn names_a_fault(all: [Mount], error: BadLine) -> Bool {
  any at, mount in all {
    mount.namespace == error.namespace
      and mount.line_number == error.line_number
      and has_fault(all, at, error.problem)
  }
}

spec fn are_numbered_rightly(groups: NamedIdMap<GroupNumber, Group>) -> Bool {
  every number: GroupNumber {
    if groups.find(number) is some(id) { groups.get(id)?.number == number }
  }
}

fn name_mounts(all: [Mount]) -> NamedIdMap<MountName, Mount> fails BadLine {
  claim if succeeds { are_named_rightly(result) }
  claim if succeeds {
    every mount in all {
      result.find((mount.namespace, mount.id)) is some(id) and result.get(id) == mount
    }
  }

  claim if succeeds {
    every id: Id<Mount> {
      if result.get(id) is some(mount) { all.has(mount) }
    }
  }

  claim if succeeds {
    every at in 0..all.size { not has_fault(all, at, :duplicate_id) }
  }

  claim if fails error { names_a_fault(all, error) }

  var mounts = NamedIdMap<MountName, Mount>.new()
  for at, mount in all {
    invariant every id: Id<Mount> {
      if mounts.get(id) is some(named) { all[..at].has(named) }
    }

    if mounts.add((mount.namespace, mount.id), mount) is none { fail mount.bad_line(:duplicate_id) }
  }

  mounts
}

// A parent that isn't in the snapshot is no error, since Linux doesn't list the root's parent.
fn parent_of(mounts: NamedIdMap<MountName, Mount>, mount: Mount) -> Id<Mount>? {
  mounts.find((mount.namespace, try mount.parent))
}

fn find_or_add_group(
  edit groups: NamedIdMap<GroupNumber, Group>,
  number: GroupNumber,
) -> Id<Group> {
  groups.find_or_add_by(number, _ => Group { number })
}

// Returns the mount that has this id in this namespace.
pub fn Snapshots.get(self, namespace: Str, id: u64) -> read Mount? {
  // The claims of `reach` rely on this to say which mount was asked about.
  claim if result is some(mount) { mount.namespace == namespace and mount.id == id }

  @mounts.get(try @mounts.find((copy namespace, id)))
}

// Returns the namespaces that have a mount, once each and in byte order.
pub fn Snapshots.namespaces(self) -> List<Text> {
  claim every name: Text { result.has(name) == @has_namespace(name) }
  claim result.all_distinct(name => name) and are_in_byte_order(result)

  var names = Set<Text>()
  ids = @mounts.by_id.ids()
  for at, id in ids {
    invariant every name in names { @has_namespace(name) }
    invariant every done in ids[..at] { names.has(@mounts.at(done).namespace) }

    prove @holds(@mounts.at(id))
    names.add(@mounts.at(id).namespace)
  }

  in_byte_order(names.keys())
}

// Sorts by a file name's own bytes, since the text of one that isn't UTF-8 would sort differently.
fn in_byte_order(names: [Text]) -> List<Text> {
  claim is_permutation(result, names) and are_in_byte_order(result)

  names.sorted_by(name => system.raw_name_bytes(name))
}

spec fn are_in_byte_order(names: [Text]) -> Bool {
  every at, name in names {
    every earlier in names[..at] {
      system.raw_name_bytes(earlier) <= system.raw_name_bytes(name)
    }
  }
}
