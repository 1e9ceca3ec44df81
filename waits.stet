// Which mounts could go next, as a plan's steps remove others.
//
// A mount is *free* if it's idle and has no children left, and *ready* if all the copies in its
// reach are free. Searching each reach again after each step would take quadratic time. So these
// are copies of the snapshots' links, and each link is removed once, when the wait for it ends.

part of unmount

type Waits {
  // A mount waits for its children to be removed.
  children: Groups<Mount, Mount>,
  // A group waits for its members to be free, and for its slaves to be ready.
  peers: Groups<Group, Mount>,
  slaves: Groups<Group, Mount>,
  ready: Set<Id<Mount>> = Set(),
}

spec fn Snapshots.is_free(self, children: Groups<Mount, Mount>, id: Id<Mount>) -> Bool {
  @mounts.get(id) is some(mount)
    and not mount.is_busy
    and every child: Id<Mount> { children.owner_of(child) != id }
}

// True if the waits have taken note that the mount is free.
spec fn Snapshots.is_released(self, waits: Waits, id: Id<Mount>) -> Bool {
  if @peers.owner_of(id) is none { waits.ready.has(id) } else { waits.peers.owner_of(id) is none }
}

// True if the waits agree with each other, except that the masters of `pending` may not know yet
// that those are ready.
spec fn Snapshots.agrees_with(self, waits: Waits, pending: [Id<Mount>]) -> Bool {
  (every id: Id<Mount> {
    if waits.peers.owner_of(id) is some(group) { @peers.owner_of(id) == group }
  })
    and (every id: Id<Mount> {
      if waits.slaves.owner_of(id) is some(master) {
        @slaves.owner_of(id) == master and (not waits.ready.has(id) or pending.has(id))
      } else {
        @slaves.owner_of(id) is none or waits.ready.has(id)
      }
    })
    and every id: Id<Mount> {
      if @peers.owner_of(id) is some(group) { waits.ready.has(id) == waits.has_none_for(group) }
    }
}

spec fn Waits.has_none_for(self, group: Id<Group>) -> Bool {
  every id: Id<Mount> {
    @peers.owner_of(id) != group and @slaves.owner_of(id) != group
  }
}

// True if the waits are up to date, apart from the mounts in `unnoticed`, which may have become
// free.
spec fn Snapshots.is_settled(self, waits: Waits, unnoticed: [Id<Mount>]) -> Bool {
  @agrees_with(waits, []) and every id: Id<Mount> {
    if @is_released(waits, id) {
      @is_free(waits.children, id)
    } else {
      unnoticed.has(id) or not @is_free(waits.children, id)
    }
  }
}

// Ends the waits for mounts that a step has removed, and returns the mounts that become ready.
fn Snapshots.note_removal(self, edit waits: Waits, removed: [Id<Mount>]) -> List<Id<Mount>> {
  proved require @is_settled(waits, []) and waits.children.joins(@mounts.by_id, @mounts.by_id)
  claim @is_settled(waits, [])
  claim every id: Id<Mount> {
    waits.children.owner_of(id)
      == if removed.has(id) { none } else { (old waits.children).owner_of(id) }
  }

  claim every id: Id<Mount> {
    waits.ready.has(id) == ((old waits.ready).has(id) or result.has(id))
  }

  claim every id in result { @mounts.has(id) }

  parents = uncover(edit waits.children, removed)
  @release(edit waits, parents)
}

// Takes these mounts off their parents, and returns those parents.
fn uncover(edit children: Groups<Mount, Mount>, removed: [Id<Mount>]) -> List<Id<Mount>> {
  claim every id: Id<Mount> {
    children.owner_of(id) == if removed.has(id) { none } else { (old children).owner_of(id) }
  }

  claim every id in removed {
    if (old children).owner_of(id) is some(parent) { result.has(parent) }
  }

  claim every parent in result {
    any id in removed { (old children).owner_of(id) == parent }
  }

  var parents = List<Id<Mount>>()
  for id in removed {
    if children.remove_member(id) is some(parent) { parents.push(parent) }
  }

  parents
}

// Ends the waits for any of these mounts that are now free, and returns the mounts that become
// ready.
fn Snapshots.release(self, edit waits: Waits, ids: [Id<Mount>]) -> List<Id<Mount>> {
  proved require @is_settled(waits, ids) and every id in ids { @mounts.has(id) }
  claim never panics
  claim terminates
  claim @is_settled(waits, []) and identical(waits.children, old waits.children)
  claim every id: Id<Mount> {
    waits.ready.has(id) == ((old waits.ready).has(id) or result.has(id))
  }

  claim every id in result { @mounts.has(id) }

  var found = List<Id<Mount>>()
  for at, id in ids {
    invariant found.all_distinct(it => it) and every it in found { @mounts.has(it) }
    invariant every it: Id<Mount> {
      waits.ready.has(it) == ((old waits.ready).has(it) or found.has(it))
    }

    invariant @agrees_with(waits, found)
    invariant every it: Id<Mount> {
      if @is_released(waits, it) { @is_free(waits.children, it) }
    }

    invariant every it: Id<Mount> {
      if @is_free(waits.children, it) { @is_released(waits, it) or ids[at..].has(it) }
    }

    if @mounts.at(id).is_busy or not waits.children.members_of(id).is_empty() { continue }
    if @peers.owner_of(id) is none { add_unseen(edit found, edit waits.ready, [id]) }
    if waits.peers.remove_member(id) is some(group) {
      @release_group(edit waits, edit found, group)
    }
  }

  // A slave that's ready may be the last thing that its master was waiting for.
  var next = 0
  while next < found.size {
    decreases @mounts.by_id.size() - next
    invariant next <= found.size
    invariant found.all_distinct(it => it) and every it in found { @mounts.has(it) }
    invariant every it: Id<Mount> {
      waits.ready.has(it) == ((old waits.ready).has(it) or found.has(it))
    }

    invariant @agrees_with(waits, found)
    invariant every i in 0..next { waits.slaves.owner_of(found[i]) is none }
    invariant every it: Id<Mount> { @is_released(waits, it) == @is_free(waits.children, it) }

    proof no_more_ids_than_mounts(self, found)
    slave = found[next]
    next += 1
    if waits.slaves.remove_member(slave) is some(master) {
      @release_group(edit waits, edit found, master)
    }
  }

  found
}

// Peers have the same reach, so they all become ready when their group's last wait ends.
fn Snapshots.release_group(self, edit waits: Waits, edit found: List<Id<Mount>>, group: Id<Group>) {
  proved require found.all_distinct(id => id) and every id in found { waits.ready.has(id) }
  claim identical(waits, Waits { ..old waits, ready: waits.ready })
  claim found.size >= old found.size and found[..old found.size] == old found
  claim found.all_distinct(id => id)
  claim every id: Id<Mount> {
    waits.ready.has(id)
      == ((old waits.ready).has(id) or (@peers.owner_of(id) == group and waits.has_none_for(group)))
  }

  claim every id: Id<Mount> {
    found.has(id)
      == ((old found).has(id) or (waits.ready.has(id) and not (old waits.ready).has(id)))
  }

  if waits.is_done_with(group) {
    add_unseen(edit found, edit waits.ready, @peers.members_of(group))
  }
}

fn Waits.is_done_with(self, group: Id<Group>) -> Bool {
  claim result == @has_none_for(group)

  @peers.members_of(group).is_empty() and @slaves.members_of(group).is_empty()
}
