// Lemmas about plans.

part of unmount

// True if the set has the ids of just the wanted mounts.
spec fn Snapshots.are_wanted(self, names: [MountName], ids: Set<Id<Mount>>) -> Bool {
  (every id in ids { @mounts.has(id) })
    and every mount: Mount { @is_in(ids, mount) == @is_wanted(names, mount) }
}

proof fn is_wanted_at(snapshots: Snapshots, names: [MountName], mount: Mount, depth: Hops) {
  require snapshots.is_wanted_within(names, mount, depth.count)
  claim snapshots.is_wanted(names, mount)
}

proof fn child_is_wanted(snapshots: Snapshots, names: [MountName], parent: Mount, child: Mount) {
  require snapshots.is_wanted(names, parent) and snapshots.covers(child, parent)
  claim snapshots.is_wanted(names, child)

  prove every depth: Hops {
    if snapshots.is_wanted_within(names, parent, depth.count) { snapshots.is_wanted(names, child) }
  } by {
    prove snapshots.is_wanted_within(names, parent, max(depth.count, 0))
    is_wanted_at(snapshots, names, child, Hops { count: max(depth.count, 0) + 1 })
  }
}

spec fn Snapshots.has_trees_within(
  self,
  ids: Set<Id<Mount>>,
  names: [MountName],
  depth: Int,
) -> Bool {
  every mount: Mount {
    if @is_wanted_within(names, mount, depth) { @is_in(ids, mount) }
  }
}

// True if the set has the children of each of its mounts.
spec fn Snapshots.has_all_children(self, ids: Set<Id<Mount>>) -> Bool {
  every child: Id<Mount> {
    if @children.owner_of(child) is some(parent) and ids.has(parent) { ids.has(child) }
  }
}

proof fn trees_stay_inside(
  snapshots: Snapshots,
  ids: Set<Id<Mount>>,
  names: [MountName],
  depth: Int,
) {
  require every name in names { snapshots.mounts.find(name) is some(id) and ids.has(id) }
  require snapshots.has_all_children(ids)
  claim snapshots.has_trees_within(ids, names, depth)

  if depth > 0 { trees_stay_inside(snapshots, ids, names, depth - 1) }
}

proof fn reach_stays_inside(snapshots: Snapshots, ids: Set<Id<Mount>>, from: Mount) {
  require snapshots.is_closed(ids) and snapshots.is_in(ids, from)
  claim every mount: Mount {
    if snapshots.leads_to(from, mount) { snapshots.is_in(ids, mount) }
  }

  if snapshots.mounts.find((from.namespace, from.id)) is some(start) {
    prove every hops: Hops { snapshots.has_all_within(ids, start, hops.count) } by {
      chains_stay_inside(snapshots, ids, start, hops.count)
    }
  }
}

// True if the set has the ids of just the mounts that the steps removed.
spec fn Snapshots.are_removed(self, steps: [Step], gone: Set<Id<Mount>>) -> Bool {
  @is_closed(gone) and every mount: Mount { @is_in(gone, mount) == is_removed(steps, mount) }
}

// True if the waits are the right ones once the mounts in `gone` have been removed.
spec fn Snapshots.are_waits_after(self, gone: Set<Id<Mount>>, waits: Waits) -> Bool {
  @is_settled(waits, [])
    and (every id: Id<Mount> {
      if gone.has(id) { waits.ready.has(id) }
    })
    and every id: Id<Mount> {
      waits.children.owner_of(id) == if gone.has(id) { none } else { @children.owner_of(id) }
    }
}

proof fn ready_is_closed(snapshots: Snapshots, waits: Waits) {
  require snapshots.is_settled(waits, [])
  claim snapshots.is_closed(waits.ready)
  claim every id: Id<Mount> {
    if waits.ready.has(id) { snapshots.is_free(waits.children, id) }
  }
}

// A number that falls from each mount to its group's slaves.
spec fn Snapshots.height(self, id: Id<Mount>) -> Int {
  group = @mounts.get(id)?.peer_group else return 0
  rank = @group_ranks.get(group) else return 1
  2 + Int.max_value() - rank
}

// A mount is ready if all of a reach that has it is free. This is why masters mustn't form a loop.
proof fn free_reach_is_ready(snapshots: Snapshots, waits: Waits, from: Mount, id: Id<Mount>) {
  require snapshots.is_settled(waits, [])
  require snapshots.mounts.get(id) is some(mount) and snapshots.leads_to(from, mount)
  require every other: Id<Mount> {
    if snapshots.mounts.get(other) is some(mount) and snapshots.leads_to(from, mount) {
      snapshots.is_free(waits.children, other)
    }
  }

  decreases snapshots.height(id)
  claim waits.ready.has(id)

  if snapshots.peers.owner_of(id) is some(group) {
    prove every other: Id<Mount> {
      if snapshots.receives(group, other) {
        snapshots.mounts.has(other) and snapshots.leads_to(from, snapshots.mounts.at(other))
      }
    } by {
      one_more_hop(snapshots, from, snapshots.mounts.at(id), snapshots.mounts.at(other))
    }

    prove every slave: Id<Mount> {
      if snapshots.slaves.owner_of(slave) == group { waits.ready.has(slave) }
    } by {
      free_reach_is_ready(snapshots, waits, from, slave)
    }

    prove waits.has_none_for(group)
  }
}

proof fn free_is_clear(
  snapshots: Snapshots,
  steps: [Step],
  gone: Set<Id<Mount>>,
  waits: Waits,
  id: Id<Mount>,
) {
  require snapshots.are_removed(steps, gone) and snapshots.mounts.has(id)
  require every child: Id<Mount> {
    waits.children.owner_of(child)
      == if gone.has(child) { none } else { snapshots.children.owner_of(child) }
  }

  claim snapshots.is_free(waits.children, id) == snapshots.is_clear(steps, snapshots.mounts.at(id))
}

// The mounts that are ready and not yet gone are just the ones whose reach is clear.
proof fn ready_has_clear_reach(
  snapshots: Snapshots,
  steps: [Step],
  gone: Set<Id<Mount>>,
  waits: Waits,
  id: Id<Mount>,
) {
  require snapshots.are_removed(steps, gone) and snapshots.are_waits_after(gone, waits)
  require snapshots.mounts.has(id)
  claim snapshots.has_clear_reach(steps, snapshots.mounts.at(id))
    == (waits.ready.has(id) and not gone.has(id))

  from = snapshots.mounts.at(id)
  ready_is_closed(snapshots, waits)
  prove every other: Id<Mount> {
    if snapshots.mounts.get(other) is some(mount) {
      snapshots.is_free(waits.children, other) == snapshots.is_clear(steps, mount)
        and gone.has(other) == is_removed(steps, mount)
    }
  } by {
    free_is_clear(snapshots, steps, gone, waits, other)
  }

  if waits.ready.has(id) { reach_stays_inside(snapshots, waits.ready, from) }
  if snapshots.has_clear_reach(steps, from) { free_reach_is_ready(snapshots, waits, from, id) }
}

// No order of steps removes more than one that has run out, since a step never blocks another.
proof fn no_order_gets_further(
  snapshots: Snapshots,
  names: [MountName],
  taken: [Step],
  gone: Set<Id<Mount>>,
  steps: [Step],
) {
  require snapshots.are_removed(taken, gone) and snapshots.runs_out(names, taken)
  require snapshots.can_follow(names, steps)
  claim every mount: Mount {
    if is_removed(steps, mount) { is_removed(taken, mount) }
  }

  if steps.last() is some(last) {
    earlier = steps[..steps.size - 1]
    no_order_gets_further(snapshots, names, taken, gone, earlier)
    reach_stays_inside(snapshots, gone, last.mount)
  }
}

proof fn children_go_first(snapshots: Snapshots, steps: [Step]) {
  require snapshots.are_steps(steps)
  claim every parent: Mount {
    every child: Mount {
      if is_removed(steps, parent) and snapshots.covers(child, parent) { is_removed(steps, child) }
    }
  }

  if not steps.is_empty() { children_go_first(snapshots, steps[..steps.size - 1]) }
}

proof fn children_are_gone(snapshots: Snapshots, steps: [Step], gone: Set<Id<Mount>>) {
  require snapshots.are_steps(steps) and snapshots.are_removed(steps, gone)
  claim snapshots.has_all_children(gone)

  children_go_first(snapshots, steps)
}

proof fn removed_once(snapshots: Snapshots, names: [MountName], steps: [Step], mount: Mount) {
  require snapshots.can_follow(names, steps)
  claim steps.count(step => step.removes(mount)) == Int(is_removed(steps, mount))
  claim if is_removed(steps, mount) { snapshots.is_affected(names, mount) }

  if steps.last() is some(last) {
    earlier = steps[..steps.size - 1]
    removed_once(snapshots, names, earlier, mount)
  }
}

// True if the step is the one that removes these mounts.
spec fn Snapshots.removes_just(self, step: Step, ids: [Id<Mount>]) -> Bool {
  (every mount: Mount { step.removes(mount) == @is_among(ids, mount) })
    and not step.other_copies.has(step.mount)
    and step.other_copies.all_distinct(mount => mount)
}
