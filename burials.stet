// Which mounts are still buried, as a plan's steps remove others.
//
// As in waits.stet, each link is removed once, when the wait for it ends.

part of unmount

type Burials {
  // A mount waits until the one that it's linked to is gone, along with the rest of that one's
  // chain. Any of them may go first, as another step's copy.
  over: Groups<Mount, Mount>,
  chain: Groups<Mount, Mount>,
  // A mount waits until its parent isn't buried.
  children: Groups<Mount, Mount>,
}

fn Burials.has(self, id: Id<Mount>) -> Bool {
  @over.owner_of(id) is not none or @children.owner_of(id) is not none
}

// Returns the mounts that have a bearing on whether a wanted one is buried, and perhaps some more.
// Those are the wanted mounts, their ancestors, and any whose mount point is as long as one that
// would lie over them. This spares a small plan from sorting every mount.
fn Snapshots.bearing_on(self, wanted: Set<Id<Mount>>) -> List<Id<Mount>> {
  lineage = @with_ancestors(wanted)
  var sizes = Set<Int>()
  for id in lineage {
    for at, byte in @mounts.at(id).mount_point {
      if byte == '/' { sizes.add(at) }
    }
  }

  @mounts.by_id.ids().filter(id => lineage.has(id) or sizes.has(@mounts.at(id).mount_point.size))
}

fn Snapshots.with_ancestors(self, ids: Set<Id<Mount>>) -> Set<Id<Mount>> {
  var found = ids.keys(), seen = copy ids
  var next = 0
  while next < found.size {
    child = found[next]
    next += 1
    if @children.owner_of(child) is some(parent) and seen.add(parent) { found.push(parent) }
  }

  seen
}

// Returns what's buried before any step is taken. It's only right about the wanted mounts.
fn Snapshots.burials_of(self, wanted: Set<Id<Mount>>) -> Burials {
  Overlaps { over, chain } = @overlaps_among(@bearing_on(wanted))
  var children = copy @children
  _ = @cascade(edit children, @mounts.by_id.ids(), id => over.owner_of(id) is not none)
  Burials { over, chain, children }
}

// Ends the waits for mounts that a step has removed, which `gone` already has. Returns the mounts
// that are no longer buried.
fn Snapshots.unbury(
  self,
  edit burials: Burials,
  gone: Set<Id<Mount>>,
  removed: [Id<Mount>],
) -> List<Id<Mount>> {
  cleared = @cascade(edit burials.chain, removed, id => not gone.has(id))
  var exposed = List<Id<Mount>>()
  for id in cleared { exposed.append(burials.over.remove_owner(id)) }
  @cascade(edit burials.children, exposed, id => burials.over.owner_of(id) is not none)
}

// Finds those of `starts` that are neither held nor linked to an owner, unlinks their members, and
// does the same with those in turn. Returns all that it found.
fn Snapshots.cascade(
  self,
  edit links: Groups<Mount, Mount>,
  starts: [Id<Mount>],
  is_held: pure fn(Id<Mount>) -> Bool,
) -> List<Id<Mount>> {
  var found = List<Id<Mount>>(), pending = copy starts
  while pending.pop() is some(id) {
    if is_held(id) or links.owner_of(id) is not none { continue }
    found.push(id)
    pending.append(links.remove_owner(id))
  }

  found
}

// Returns each wanted mount that's left and still buried, with one mount that still buries it.
fn Snapshots.buriers_of(
  self,
  wanted: Set<Id<Mount>>,
  gone: Set<Id<Mount>>,
) -> Map<Id<Mount>, Frozen<Mount>> {
  left = @bearing_on(wanted).filter(id => not gone.has(id))
  over = @overlaps_among(left).over
  var buriers = Map<Id<Mount>, Frozen<Mount>>()
  for id in left {
    if over.owner_of(id) is some(upper) { buriers[id] = Frozen.of(@mounts.at(upper)) }
  }

  var next = 0
  while next < buriers.size {
    parent = buriers.key_at(next)
    burier = buriers.value_at(next)
    next += 1
    for child in @children.members_of(parent) { _ = buriers.position_or_insert(child, burier) }
  }

  buriers.retain((id, _) => wanted.has(id) and not gone.has(id))
  buriers
}
