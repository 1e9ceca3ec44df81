// Which mounts are still buried, as a plan's steps remove others.
//
// As in waits.stet, each link is removed once, when the wait for it ends.

part of unmount

type Burials {
  // A mount waits until the one that it's linked to is gone, along with the rest of that one's
  // pile. Any of them may go first, as another step's copy.
  over: Groups<Mount, Mount>,
  pile: Groups<Mount, Mount>,
  // A mount waits until its parent isn't buried.
  children: Groups<Mount, Mount>,
  // The mounts that these waits are right about, those that bear on them, and the first links.
  lineage: ProofOnly<Set<Id<Mount>>>,
  ids: ProofOnly<List<Id<Mount>>>,
  overlaps: ProofOnly<Overlaps>,
}

fn Burials.has(self, id: Id<Mount>) -> Bool {
  @over.owner_of(id) is not none or @children.owner_of(id) is not none
}

// True if the waits are the right ones once the mounts in `gone` have been removed.
spec fn Snapshots.are_burials_after(self, gone: Set<Id<Mount>>, burials: Burials) -> Bool {
  opaque
  @is_lineage(burials.lineage)
    and @bear_on(burials.lineage, burials.ids)
    and @are_overlaps(burials.ids, burials.overlaps)
    and are_left(burials.overlaps.pile, burials.pile, id => burials.is_cleared(gone, id))
    and are_left(burials.overlaps.over, burials.over, id => burials.is_cleared(gone, id))
    and are_left(@children, burials.children, id => not burials.has(id))
}

// True if the mount is gone, along with the rest of its pile.
spec fn Burials.is_cleared(self, gone: Set<Id<Mount>>, id: Id<Mount>) -> Bool {
  gone.has(id) and @pile.owner_of(id) is none
}

// True if `links` has just those of the first links whose owners aren't done with.
spec fn are_left(
  first: Groups<Mount, Mount>,
  links: Groups<Mount, Mount>,
  is_done: fn(Id<Mount>) -> Bool,
) -> Bool {
  every id: Id<Mount> {
    links.owner_of(id)
      == if first.owner_of(id) is some(owner) and is_done(owner) {
        none
      } else {
        first.owner_of(id)
      }
  }
}

// True if the set has the parent of each of its mounts.
spec fn Snapshots.is_lineage(self, ids: Set<Id<Mount>>) -> Bool {
  every id in ids {
    @mounts.has(id) and if @children.owner_of(id) is some(parent) { ids.has(parent) }
  }
}

// True if the list has each mount of the lineage, and each that lies over one.
spec fn Snapshots.bear_on(self, lineage: Set<Id<Mount>>, ids: [Id<Mount>]) -> Bool {
  every id in lineage {
    ids.has(id) and every upper: Id<Mount> {
      if @is_over(upper, id) { ids.has(upper) }
    }
  }
}

// Returns these mounts, and any whose mount point is the right length to lie over one of them. This
// spares a small plan from sorting every mount.
fn Snapshots.bearing_on(self, lineage: Set<Id<Mount>>) -> List<Id<Mount>> {
  proved require every id in lineage { @mounts.has(id) }
  claim @bear_on(lineage, result)
  claim result.all_distinct(id => id) and every id in result { @mounts.has(id) }

  var sizes = Set<Int>()
  for id in lineage {
    invariant every done in lineage {
      _rest.has(done) or has_slashes(sizes, @mounts.at(done).mount_point)
    }

    add_slashes(edit sizes, @mounts.at(id).mount_point)
  }

  prove every id in lineage {
    every upper: Id<Mount> {
      if @is_over(upper, id) {
        @mounts.has(upper) and sizes.has(@mounts.at(upper).mount_point.size)
      }
    }
  }

  @mounts.by_id.ids().filter(id => lineage.has(id) or sizes.has(@mounts.at(id).mount_point.size))
}

fn add_slashes(edit positions: Set<Int>, path: [u8]) {
  claim has_slashes(positions, path) and every at in old positions { positions.has(at) }

  for at, byte in path {
    if byte == '/' { positions.add(at) }
  }
}

spec fn has_slashes(positions: Set<Int>, path: [u8]) -> Bool {
  every at, byte in path { byte != '/' or positions.has(at) }
}

fn Snapshots.with_ancestors(self, ids: Set<Id<Mount>>) -> Set<Id<Mount>> {
  proved require every id in ids { @mounts.has(id) }
  claim never panics
  claim terminates
  claim @is_lineage(result) and every id in ids { result.has(id) }

  var found = ids.keys(), seen = copy ids
  var next = 0
  while next < found.size {
    decreases @mounts.by_id.size() - next
    invariant next <= found.size and found.all_distinct(id => id)
    invariant every id: Id<Mount> { seen.has(id) == found.has(id) }
    invariant every id in ids { seen.has(id) }
    invariant every id in found { @mounts.has(id) }
    invariant every i in 0..next {
      if @children.owner_of(found[i]) is some(parent) { seen.has(parent) }
    }

    proof no_more_ids_than_mounts(self, found)
    child = found[next]
    next += 1
    if @children.owner_of(child) is some(parent) and seen.add(parent) { found.push(parent) }
  }

  seen
}

// Returns what's buried before any step is taken. It's only right about the wanted mounts.
fn Snapshots.burials_of(self, wanted: Set<Id<Mount>>) -> Burials {
  proved require every id in wanted { @mounts.has(id) }
  claim @are_burials_after(Set(), result) and every id in wanted { result.lineage.has(id) }

  lineage = @with_ancestors(wanted)
  ids = @bearing_on(lineage)
  overlaps = @overlaps_among(ids)
  var children = copy @children
  _ = @cascade(edit children, @mounts.by_id.ids(), id => overlaps.over.owner_of(id) is not none)
  Burials {
    lineage: proof_only(lineage),
    ids: proof_only(ids),
    overlaps: proof_only(overlaps),
    over: overlaps.over,
    pile: overlaps.pile,
    children,
  }
}

// Ends the waits for mounts that a step has removed, which `gone` already has. Returns the mounts
// that are no longer buried.
fn Snapshots.unbury(
  self,
  edit burials: Burials,
  gone: Set<Id<Mount>>,
  removed: [Id<Mount>],
  gone_before: ProofOnly<Set<Id<Mount>>>,
) -> List<Id<Mount>> {
  proved require @are_burials_after(gone_before, burials)
  proved require every id: Id<Mount> { gone.has(id) == (gone_before.has(id) or removed.has(id)) }
  claim @are_burials_after(gone, burials) and identical(burials.lineage, old burials.lineage)
  claim every id in result { @mounts.has(id) }
  claim every id: Id<Mount> {
    if (old burials).has(id) { burials.has(id) or result.has(id) }
  }

  cleared = @cascade(edit burials.pile, removed, id => not gone.has(id))
  var exposed = List<Id<Mount>>()
  for at, id in cleared {
    invariant are_left(old burials.over, burials.over, owner => cleared[..at].has(owner))
    invariant every member: Id<Mount> {
      exposed.has(member) == (burials.over.owner_of(member) != (old burials.over).owner_of(member))
    }

    exposed.append(burials.over.remove_owner(id))
  }

  @cascade(edit burials.children, exposed, id => burials.over.owner_of(id) is not none)
}

// Finds those of `starts` that are neither held nor linked to an owner, unlinks their members, and
// does the same with those in turn. Returns all that it found.
fn Snapshots.cascade(
  self,
  edit links: Groups<Mount, Mount>,
  starts: [Id<Mount>],
  is_held: pure fn(Id<Mount>) -> Bool,
) -> List<Id<Mount>> {
  proved require links.joins(@mounts.by_id, @mounts.by_id)
  claim terminates
  claim are_left(old links, links, id => result.has(id))
  claim every id: Id<Mount> {
    result.has(id)
      == (not is_held(id)
        and links.owner_of(id) is none
        and (starts.has(id) or (old links).owner_of(id) is not none))
  }

  var found = List<Id<Mount>>(), pending = copy starts
  spec all = @mounts.by_id.ids()
  while pending.pop() is some(id) {
    decreases (count_linked(links, all), pending.size)
    invariant are_left(old links, links, it => found.has(it))
    invariant every it in pending { starts.has(it) or (old links).owner_of(it) is not none }
    invariant every it in found {
      not is_held(it)
        and links.owner_of(it) is none
        and (starts.has(it) or (old links).owner_of(it) is not none)
    }

    invariant every it: Id<Mount> {
      if not is_held(it)
          and links.owner_of(it) is none
          and (starts.has(it) or (old links).owner_of(it) is not none) {
        found.has(it) or pending.has(it)
      }
    }

    if is_held(id) or links.owner_of(id) is not none { continue }
    found.push(id)
    spec before = links
    members = links.remove_owner(id)
    proof fewer_links(before, links, all)
    prove members.is_empty() or (all.has(members[0]) and before.owner_of(members[0]) == id)
    pending.append(members)
  }

  found
}
