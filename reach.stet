// Which copies an unmount reaches.

part of unmount

// The rule of propagation, in terms of what the snapshots' lines say: an unmount passes from a
// member of a group to the group's other members and to its slaves.
spec fn propagates(from: Mount, to: Mount) -> Bool {
  from.peer_group is some(group) and (to.peer_group == group or to.slave_of == group)
}

spec fn Snapshots.holds(self, mount: Mount) -> Bool { @get(mount.namespace, mount.id) == mount }

// How far one mount is from another, along a chain or down a tree. Only proofs count this.
spec data Hops { count: Int }

// True if a propagation chain leads from one mount to the other. It may have no hops.
spec fn Snapshots.leads_to(self, from: Mount, to: Mount) -> Bool {
  any hops: Hops { @leads_within(from, to, hops.count) }
}

spec fn Snapshots.leads_within(self, from: Mount, to: Mount, hops: Int) -> Bool {
  if hops <= 0 { return to == from }
  to == from
    or (@holds(to)
      and any via: Mount { @leads_within(from, via, hops - 1) and propagates(via, to) })
}

// True if the group is a master of the mount at any distance.
spec fn Snapshots.has_master(self, mount: Mount, master: GroupNumber) -> Bool {
  any hops: Hops { @has_master_within(mount, master, hops.count) }
}

// Peers may name different masters, and a mount has those of its peers too.
spec fn Snapshots.has_master_within(self, mount: Mount, master: GroupNumber, hops: Int) -> Bool {
  if hops <= 0 { return mount.slave_of == master }
  mount.slave_of == master or any via: Mount {
    @holds(via)
      and via.slave_of == master
      and via.peer_group is some(group)
      and (mount.peer_group == group or @has_master_within(mount, group, hops - 1))
  }
}

pub data UnknownMount { namespace: Text, id: u64 }

UnknownMount is Shown {
  fn text(self) -> LogLine { "there is no mount {@id} in namespace {@namespace}" }
}

// Returns every copy that unmounting this mount would remove, starting with the mount itself. It
// refuses if any of them is busy or covered.
pub fn Snapshots.reach(self, namespace: Str, id: u64) -> List<Mount> fails UnknownMount | Refusal {
  claim never panics
  claim terminates
  claim (fails UnknownMount(_)) == (@get(namespace, id) is none)

  // A reach is exactly the mounts that a chain leads to, and none of them is in use.
  claim if succeeds and @get(namespace, id) is some(asked) {
    result.first() == asked and every mount: Mount { result.has(mount) == @leads_to(asked, mount) }
  }

  claim if succeeds { result.all_distinct(mount => mount) }
  claim if succeeds {
    every mount in result { not mount.is_busy and not @is_covered(mount) }
  }

  // A slave never reaches a member of the group that it's a slave of.
  claim if succeeds and @get(namespace, id)?.slave_of is some(master) {
    every mount in result { mount.peer_group != master }
  }

  // Nor does it reach its master's masters, or those of its peers, at any distance.
  claim if succeeds and @get(namespace, id) is some(asked) {
    every mount in result {
      if mount.peer_group is some(group) { not @has_master(asked, group) }
    }
  }

  // A refusal names all of the copies that are in use, once each, and gives the true reasons.
  claim if fails Refusal(refusal) and @get(namespace, id) is some(asked) {
    refusal.blockers.size >= 1 and @names_copies_in_use(asked, refusal)
  }

  claim if fails UnknownMount(error) { error.namespace == namespace and error.id == id }

  start = @id_of(namespace, id)
  var seen = Set<Id<Mount>>()
  copies = @copies_of(start, edit seen)
  proof never_leads_to_master(self, @mounts.at(start))
  refusal = @busy_or_covered(copies, gone: Set())
  if not refusal.blockers.is_empty() { fail refusal }
  copies.map(copy_id => @mounts.at(copy_id))
}

fn Snapshots.id_of(self, namespace: Str, id: u64) -> Id<Mount> fails UnknownMount {
  @mounts.find((copy namespace, id)) else fail UnknownMount { namespace, id }
}

// The id that the snapshots keep this mount under, or none if they don't hold it.
spec fn Snapshots.find(self, mount: Mount) -> Id<Mount>? {
  if @holds(mount) { @mounts.find((mount.namespace, mount.id)) } else { none }
}

spec fn Snapshots.is_in(self, ids: Set<Id<Mount>>, mount: Mount) -> Bool {
  @find(mount) is some(id) and ids.has(id)
}

spec fn Snapshots.is_among(self, ids: [Id<Mount>], mount: Mount) -> Bool {
  @find(mount) is some(id) and ids.has(id)
}

// Returns the copies that earlier searches haven't seen, and adds them to `seen`. It searches
// breadth first, and visits each group once, so the time is linear in the copies found.
fn Snapshots.copies_of(self, start: Id<Mount>, edit seen: Set<Id<Mount>>) -> List<Id<Mount>> {
  require @mounts.has(start)
  proved require @is_closed(seen) and not seen.has(start)
  claim result.first() == start
  claim every id in result {
    @mounts.has(id) and @leads_to(@mounts.at(start), @mounts.at(id)) and not (old seen).has(id)
  }

  claim every mount: Mount {
    if @leads_to(@mounts.at(start), mount) { @is_in(seen, mount) }
  }

  claim every id: Id<Mount> { seen.has(id) == ((old seen).has(id) or result.has(id)) }
  claim result.all_distinct(id => id) and @is_closed(seen) and seen.size > old seen.size

  var found: List<Id<Mount>> = [start]
  var visited = Set<Id<Group>>()
  seen.add(start)
  var next = 0
  while next < found.size {
    decreases @mounts.by_id.size() - next
    invariant next <= found.size and found.first() == start
    invariant every id: Id<Mount> { seen.has(id) == ((old seen).has(id) or found.has(id)) }
    invariant found.all_distinct(id => id) and seen.size > old seen.size

    invariant every id in found {
      @mounts.has(id) and @leads_to(@mounts.at(start), @mounts.at(id)) and not (old seen).has(id)
    }

    invariant every i in 0..next {
      if @peers.owner_of(found[i]) is some(group) { visited.has(group) }
    }

    invariant every group: Id<Group> {
      every id: Id<Mount> {
        if visited.has(group) and @receives(group, id) { seen.has(id) }
      }
    }

    proof no_more_ids_than_mounts(self, found)
    from = found[next]
    next += 1
    group = @peers.owner_of(from) else continue
    if not visited.add(group) { continue }
    prove every id: Id<Mount> {
      if @receives(group, id) {
        @mounts.has(id) and @leads_to(@mounts.at(start), @mounts.at(id))
      }
    } by {
      one_more_hop(self, @mounts.at(start), @mounts.at(from), @mounts.at(id))
    }

    add_unseen(edit found, edit seen, @peers.members_of(group))
    add_unseen(edit found, edit seen, @slaves.members_of(group))
  }

  prove every hops: Hops { @has_all_within(seen, start, hops.count) } by {
    chains_stay_inside(self, seen, start, hops.count)
  }

  found
}

spec fn Snapshots.receives(self, group: Id<Group>, id: Id<Mount>) -> Bool {
  @peers.owner_of(id) == group or @slaves.owner_of(id) == group
}

fn add_unseen(edit found: List<Id<Mount>>, edit seen: Set<Id<Mount>>, ids: [Id<Mount>]) {
  proved require every id in found { seen.has(id) }
  proved require found.all_distinct(id => id)

  claim found.size >= old found.size and found[..old found.size] == old found
  claim every id: Id<Mount> {
    found.has(id) == ((old found).has(id) or (ids.has(id) and not (old seen).has(id)))
  }

  claim every id: Id<Mount> { seen.has(id) == ((old seen).has(id) or ids.has(id)) }
  claim found.all_distinct(id => id) and seen.size >= old seen.size

  for id in ids {
    if seen.add(id) { found.push(id) }
  }
}
