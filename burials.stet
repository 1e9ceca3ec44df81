// Which mounts are still buried, as a plan's steps remove others.
//
// As in waits.stet, each link is removed once, when the wait for it ends.

part of unmount

type Burials {
  // A mount waits until the one that it's linked to is gone, along with the rest of that one's
  // chain. Any of them may go first, as another step's copy.
  over: Groups<Mount, Mount>,
  chain: Groups<Mount, Mount>,
  // A mount waits until its parent isn't buried.
  children: Groups<Mount, Mount>,
  // The mounts that these waits are right about, those that bear on them, and the first links.
  lineage: ProofOnly<Set<Id<Mount>>>,
  ids: ProofOnly<List<Id<Mount>>>,
  overlaps: ProofOnly<Overlaps>,
}

fn Burials.has(self, id: Id<Mount>) -> Bool {
  @over.owner_of(id) is not none or @children.owner_of(id) is not none
}

// True if the waits are the right ones once the mounts in `gone` have been removed.
spec fn Snapshots.are_burials_after(self, gone: Set<Id<Mount>>, burials: Burials) -> Bool {
  opaque
  @is_lineage(burials.lineage)
    and @bear_on(burials.lineage, burials.ids)
    and @are_overlaps(burials.ids, burials.overlaps)
    and are_left(burials.overlaps.chain, burials.chain, id => burials.is_cleared(gone, id))
    and are_left(burials.overlaps.over, burials.over, id => burials.is_cleared(gone, id))
    and are_left(@children, burials.children, id => not burials.has(id))
}

// True if the mount is gone, along with the rest of its chain.
spec fn Burials.is_cleared(self, gone: Set<Id<Mount>>, id: Id<Mount>) -> Bool {
  gone.has(id) and @chain.owner_of(id) is none
}

// True if `links` has just those of the first links whose owners aren't done with.
spec fn are_left(
  first: Groups<Mount, Mount>,
  links: Groups<Mount, Mount>,
  is_done: fn(Id<Mount>) -> Bool,
) -> Bool {
  every id: Id<Mount> {
    links.owner_of(id)
      == if first.owner_of(id) is some(owner) and is_done(owner) {
        none
      } else {
        first.owner_of(id)
      }
  }
}

// True if the set has the parent of each of its mounts.
spec fn Snapshots.is_lineage(self, ids: Set<Id<Mount>>) -> Bool {
  every id in ids {
    @mounts.has(id) and if @children.owner_of(id) is some(parent) { ids.has(parent) }
  }
}

// True if the list has each mount of the lineage, and each that lies over one.
spec fn Snapshots.bear_on(self, lineage: Set<Id<Mount>>, ids: [Id<Mount>]) -> Bool {
  every id in lineage {
    ids.has(id) and every upper: Id<Mount> {
      if @is_over(upper, id) { ids.has(upper) }
    }
  }
}

// Returns these mounts, and any whose mount point is the right length to lie over one of them. This
// spares a small plan from sorting every mount.
fn Snapshots.bearing_on(self, lineage: Set<Id<Mount>>) -> List<Id<Mount>> {
  proved require every id in lineage { @mounts.has(id) }
  claim @bear_on(lineage, result)
  claim result.all_distinct(id => id) and every id in result { @mounts.has(id) }

  var sizes = Set<Int>()
  for id in lineage {
    invariant every done in lineage {
      _rest.has(done) or has_slashes(sizes, @mounts.at(done).mount_point)
    }

    add_slashes(edit sizes, @mounts.at(id).mount_point)
  }

  prove every id in lineage {
    every upper: Id<Mount> {
      if @is_over(upper, id) {
        @mounts.has(upper) and sizes.has(@mounts.at(upper).mount_point.size)
      }
    }
  }

  @mounts.by_id.ids().filter(id => lineage.has(id) or sizes.has(@mounts.at(id).mount_point.size))
}

fn add_slashes(edit positions: Set<Int>, path: [u8]) {
  claim has_slashes(positions, path) and every at in old positions { positions.has(at) }

  for at, byte in path {
    if byte == '/' { positions.add(at) }
  }
}

spec fn has_slashes(positions: Set<Int>, path: [u8]) -> Bool {
  every at, byte in path { byte != '/' or positions.has(at) }
}

fn Snapshots.with_ancestors(self, ids: Set<Id<Mount>>) -> Set<Id<Mount>> {
  proved require every id in ids { @mounts.has(id) }
  claim never panics
  claim terminates
  claim @is_lineage(result) and every id in ids { result.has(id) }

  var found = ids.keys(), seen = copy ids
  var next = 0
  while next < found.size {
    decreases @mounts.by_id.size() - next
    invariant next <= found.size and found.all_distinct(id => id)
    invariant every id: Id<Mount> { seen.has(id) == found.has(id) }
    invariant every id in ids { seen.has(id) }
    invariant every id in found { @mounts.has(id) }
    invariant every i in 0..next {
      if @children.owner_of(found[i]) is some(parent) { seen.has(parent) }
    }

    proof pigeonhole_in_range(found, id => @mounts.by_id.position_of(id), 0, @mounts.by_id.size())
    child = found[next]
    next += 1
    if @children.owner_of(child) is some(parent) and seen.add(parent) { found.push(parent) }
  }

  seen
}

// Returns what's buried before any step is taken. It's only right about the wanted mounts.
fn Snapshots.burials_of(self, wanted: Set<Id<Mount>>) -> Burials {
  proved require every id in wanted { @mounts.has(id) }
  claim @are_burials_after(Set(), result) and every id in wanted { result.lineage.has(id) }

  lineage = @with_ancestors(wanted)
  ids = @bearing_on(lineage)
  overlaps = @overlaps_among(ids)
  var children = copy @children
  _ = @cascade(edit children, @mounts.by_id.ids(), id => overlaps.over.owner_of(id) is not none)
  Burials {
    lineage: proof_only(lineage),
    ids: proof_only(ids),
    overlaps: proof_only(overlaps),
    over: overlaps.over,
    chain: overlaps.chain,
    children,
  }
}

// Ends the waits for mounts that a step has removed, which `gone` already has. Returns the mounts
// that are no longer buried.
fn Snapshots.unbury(
  self,
  edit burials: Burials,
  gone: Set<Id<Mount>>,
  removed: [Id<Mount>],
  gone_before: ProofOnly<Set<Id<Mount>>>,
) -> List<Id<Mount>> {
  proved require @are_burials_after(gone_before, burials)
  proved require every id: Id<Mount> { gone.has(id) == (gone_before.has(id) or removed.has(id)) }
  claim @are_burials_after(gone, burials) and identical(burials.lineage, old burials.lineage)
  claim every id in result { @mounts.has(id) }
  claim every id: Id<Mount> {
    if (old burials).has(id) { burials.has(id) or result.has(id) }
  }

  cleared = @cascade(edit burials.chain, removed, id => not gone.has(id))
  var exposed = List<Id<Mount>>()
  for at, id in cleared {
    invariant are_left(old burials.over, burials.over, owner => cleared[..at].has(owner))
    invariant every member: Id<Mount> {
      exposed.has(member) == (burials.over.owner_of(member) != (old burials.over).owner_of(member))
    }

    exposed.append(burials.over.remove_owner(id))
  }

  @cascade(edit burials.children, exposed, id => burials.over.owner_of(id) is not none)
}

// Finds those of `starts` that are neither held nor linked to an owner, unlinks their members, and
// does the same with those in turn. Returns all that it found.
fn Snapshots.cascade(
  self,
  edit links: Groups<Mount, Mount>,
  starts: [Id<Mount>],
  is_held: pure fn(Id<Mount>) -> Bool,
) -> List<Id<Mount>> {
  proved require links.joins(@mounts.by_id, @mounts.by_id)
  claim terminates
  claim are_left(old links, links, id => result.has(id))
  claim every id: Id<Mount> {
    result.has(id)
      == (not is_held(id)
        and links.owner_of(id) is none
        and (starts.has(id) or (old links).owner_of(id) is not none))
  }

  var found = List<Id<Mount>>(), pending = copy starts
  spec all = @mounts.by_id.ids()
  while pending.pop() is some(id) {
    decreases (count_linked(links, all), pending.size)
    invariant are_left(old links, links, it => found.has(it))
    invariant every it in pending { starts.has(it) or (old links).owner_of(it) is not none }
    invariant every it in found {
      not is_held(it)
        and links.owner_of(it) is none
        and (starts.has(it) or (old links).owner_of(it) is not none)
    }

    invariant every it: Id<Mount> {
      if not is_held(it)
          and links.owner_of(it) is none
          and (starts.has(it) or (old links).owner_of(it) is not none) {
        found.has(it) or pending.has(it)
      }
    }

    if is_held(id) or links.owner_of(id) is not none { continue }
    found.push(id)
    spec before = links
    members = links.remove_owner(id)
    proof fewer_links(before, links, all)
    prove members.is_empty() or (all.has(members[0]) and before.owner_of(members[0]) == id)
    pending.append(members)
  }

  found
}

// True if each of the map's mounts is buried by the one that it's paired with, which isn't gone.
spec fn Snapshots.are_buriers(
  self,
  gone: Set<Id<Mount>>,
  buriers: Map<Id<Mount>, Frozen<Mount>>,
) -> Bool {
  every id: Id<Mount> {
    if buriers.get(id) is some(burier) {
      @mounts.get(id) is some(mount)
        and @buries(burier.value, mount)
        and not @is_in(gone, burier.value)
    }
  }
}

spec fn Snapshots.has_burier(self, buriers: Map<Id<Mount>, Frozen<Mount>>, mount: Mount) -> Bool {
  @holds(mount) and @mounts.find((mount.namespace, mount.id)) is some(id) and buriers.has(id)
}

// Returns each wanted mount that's left and still buried, with one mount that still buries it.
fn Snapshots.buriers_of(
  self,
  wanted: Set<Id<Mount>>,
  gone: Set<Id<Mount>>,
) -> Map<Id<Mount>, Frozen<Mount>> {
  proved require @has_all_children(gone) and every id in wanted { @mounts.has(id) }
  claim @are_buriers(gone, result)
  claim every id: Id<Mount> {
    result.has(id) == (wanted.has(id) and not gone.has(id) and @is_buried_after(gone, id))
  }

  lineage = @with_ancestors(wanted)
  var buriers = @uppers_of(lineage, gone)
  @pass_down(edit buriers, proof_only(gone))
  prove every id in lineage {
    if not gone.has(id) and @is_buried_after(gone, id) { buriers.has(id) }
  } by {
    buried_has_burier(self, gone, lineage, buriers, id)
  }

  buriers.retain((id, _) => wanted.has(id) and not gone.has(id))
  buriers
}

// Pairs each of these mounts that's left with the nearest that's left over it, if there is one.
fn Snapshots.uppers_of(
  self,
  lineage: Set<Id<Mount>>,
  gone: Set<Id<Mount>>,
) -> Map<Id<Mount>, Frozen<Mount>> {
  proved require every id in lineage { @mounts.has(id) }
  claim @are_buriers(gone, result)
  claim every id in lineage {
    if not gone.has(id) and @has_upper(gone, id) { result.has(id) }
  }

  left = @bearing_on(lineage).filter(id => not gone.has(id))
  overlaps = @overlaps_among(left)
  var buriers = Map<Id<Mount>, Frozen<Mount>>()
  for at, id in left {
    invariant every done in left[..at] { overlaps.over.owner_of(done) is none or buriers.has(done) }

    upper = overlaps.over.owner_of(id) else continue
    prove @is_over(upper, id) and left.has(upper)
    proof buries_here_or_above(self, @mounts.at(upper), id)
    buriers[id] = Frozen.of(@mounts.at(upper))
  }

  prove every id in lineage {
    if not gone.has(id) and @has_upper(gone, id) {
      left.has(id) and overlaps.over.owner_of(id) is not none
    }
  } by {
    prove left.has(id) and @has_links(left, overlaps, id)
  }

  buriers
}

// Gives each mount's burier to its children, to any depth, unless they have one of their own.
fn Snapshots.pass_down(
  self,
  edit buriers: Map<Id<Mount>, Frozen<Mount>>,
  gone: ProofOnly<Set<Id<Mount>>>,
) {
  proved require @are_buriers(gone, buriers)
  claim never panics
  claim terminates
  claim @are_buriers(gone, buriers)
  claim every id: Id<Mount> {
    if (old buriers).has(id) or (@children.owner_of(id) is some(parent) and buriers.has(parent)) {
      buriers.has(id)
    }
  }

  var next = 0
  while next < buriers.size {
    decreases @mounts.by_id.size() - next
    invariant next <= buriers.size and @are_buriers(gone, buriers)
    invariant every id: Id<Mount> {
      if (old buriers).has(id) { buriers.has(id) }
    }

    invariant every i in 0..next {
      every child: Id<Mount> {
        if @children.owner_of(child) == buriers.key_at(i) { buriers.has(child) }
      }
    }

    proof pigeonhole_in_range(
      buriers.keys(),
      id => @mounts.by_id.position_of(id),
      0,
      @mounts.by_id.size(),
    )
    parent = buriers.key_at(next)
    burier = buriers.value_at(next)
    next += 1
    prove every child in @children.members_of(parent) {
      @mounts.has(child) and @buries(burier.value, @mounts.at(child))
    } by {
      buries_here_or_above(self, burier.value, child)
    }

    add_missing(edit buriers, @children.members_of(parent), burier)
  }
}

fn add_missing(
  edit buriers: Map<Id<Mount>, Frozen<Mount>>,
  ids: [Id<Mount>],
  burier: Frozen<Mount>,
) {
  claim buriers.size >= old buriers.size
  claim every i in 0..old buriers.size { buriers.key_at(i) == (old buriers).key_at(i) }
  claim every id: Id<Mount> {
    buriers.get(id)
      == if ids.has(id) and not (old buriers).has(id) {
        some(burier)
      } else {
        (old buriers).get(id)
      }
  }

  for id in ids {
    if not buriers.has(id) { buriers[id] = burier }
  }
}
