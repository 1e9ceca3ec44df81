// Which copies an unmount reaches.

part of unmount

// The rule of propagation, in terms of what the snapshots' lines say: an unmount passes from a
// member of a group to the group's other members and to its slaves.
spec fn propagates(from: Mount, to: Mount) -> Bool {
  from.peer_group is some(group) and (to.peer_group == group or to.slave_of == group)
}

spec fn Snapshots.holds(self, mount: Mount) -> Bool { @get(mount.namespace, mount.id) == mount }

spec data Steps { count: Int }

// True if a propagation chain leads from one mount to the other. It may have no steps.
spec fn Snapshots.leads_to(self, from: Mount, to: Mount) -> Bool {
  any steps: Steps { @leads_within(from, to, steps.count) }
}

spec fn Snapshots.leads_within(self, from: Mount, to: Mount, steps: Int) -> Bool {
  if steps <= 0 { return to == from }
  to == from
    or (@holds(to)
      and any via: Mount { @leads_within(from, via, steps - 1) and propagates(via, to) })
}

pub data UnknownMount { namespace: Text, id: u64 }

UnknownMount is Shown {
  fn text(self) -> LogLine { "there is no mount {@id} in namespace {@namespace}" }
}

// Returns every copy that unmounting this mount would remove. The mount itself is first, and each
// other copy comes after one that propagates to it.
pub fn Snapshots.reach(self, namespace: Str, id: u64) -> List<Mount> fails UnknownMount {
  claim fails == (@get(namespace, id) is none)
  claim if succeeds and @get(namespace, id) is some(asked) {
    result.first() == asked and every mount: Mount { result.has(mount) == @leads_to(asked, mount) }
  }

  claim if succeeds {
    every j in 0..result.size {
      every i in 0..j { result[i] != result[j] }
    }
  }

  start = @mounts.find((copy namespace, id)) else fail UnknownMount { namespace, id }
  @copies_of(start).map(copy_id => @mounts.at(copy_id))
}

// Searches breadth first. Each group is visited once, so the time is linear in the copies found.
fn Snapshots.copies_of(self, start: Id<Mount>) -> List<Id<Mount>> {
  require @mounts.has(start)
  claim result.first() == start
  claim every id in result {
    @mounts.has(id) and @leads_to(@mounts.at(start), @mounts.at(id))
  }

  claim every mount: Mount {
    if @leads_to(@mounts.at(start), mount) {
      any id in result { @mounts.at(id) == mount }
    }
  }

  claim every j in 0..result.size {
    every i in 0..j { result[i] != result[j] }
  }

  var found: List<Id<Mount>> = [start]
  var seen = Set<Id<Mount>>(), visited = Set<Id<Group>>()
  seen.add(start)
  var next = 0
  while next < found.size {
    invariant next <= found.size and found.first() == start
    invariant every id: Id<Mount> { seen.has(id) == found.has(id) }
    invariant every j in 0..found.size {
      every i in 0..j { found[i] != found[j] }
    }

    invariant every id in found {
      @mounts.has(id) and @leads_to(@mounts.at(start), @mounts.at(id))
    }

    invariant every i in 0..next {
      if @peers.owner_of(found[i]) is some(group) { visited.has(group) }
    }

    invariant every group: Id<Group> {
      every id: Id<Mount> {
        if visited.has(group) and @receives(group, id) { seen.has(id) }
      }
    }

    from = found[next]
    next += 1
    group = @peers.owner_of(from) else continue
    if not visited.add(group) { continue }
    prove every id: Id<Mount> {
      if @receives(group, id) {
        @mounts.has(id) and @leads_to(@mounts.at(start), @mounts.at(id))
      }
    } by {
      one_more_step(self, @mounts.at(start), @mounts.at(from), @mounts.at(id))
    }

    add_unseen(edit found, edit seen, @peers.members_of(group))
    add_unseen(edit found, edit seen, @slaves.members_of(group))
  }

  prove every steps: Steps { @has_all_within(found, start, steps.count) } by {
    chains_stay_inside(self, found, start, steps.count)
  }

  found
}

spec fn Snapshots.receives(self, group: Id<Group>, id: Id<Mount>) -> Bool {
  @peers.owner_of(id) == group or @slaves.owner_of(id) == group
}

fn add_unseen(edit found: List<Id<Mount>>, edit seen: Set<Id<Mount>>, ids: [Id<Mount>]) {
  proved require every id: Id<Mount> { seen.has(id) == found.has(id) }
  proved require every j in 0..found.size {
    every i in 0..j { found[i] != found[j] }
  }

  claim found.size >= old found.size and found[..old found.size] == old found
  claim every id: Id<Mount> { seen.has(id) == found.has(id) }
  claim every id: Id<Mount> { seen.has(id) == ((old seen).has(id) or ids.has(id)) }
  claim every j in 0..found.size {
    every i in 0..j { found[i] != found[j] }
  }

  for id in ids {
    if seen.add(id) { found.push(id) }
  }
}
