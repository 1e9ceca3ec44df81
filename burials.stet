// Which mounts are still buried, as a plan's steps remove others.
//
// As in waits.stet, each link is removed once, when the wait for it ends.

part of unmount

type Burials {
  // A mount waits until the one that it's linked to is gone, along with the rest of that one's
  // chain. Any of them may go first, as another step's copy.
  over: Groups<Mount, Mount>,
  chain: Groups<Mount, Mount>,
  // A mount waits until its parent isn't buried.
  children: Groups<Mount, Mount>,
}

fn Burials.has(self, id: Id<Mount>) -> Bool {
  @over.owner_of(id) is not none or @children.owner_of(id) is not none
}

// Returns what's buried before any step is taken.
fn Snapshots.burials(self) -> Burials {
  ids = @mounts.by_id.ids()
  Overlaps { over, chain } = @overlaps_among(ids)
  var children = copy @children
  _ = @cascade(edit children, ids, id => over.owner_of(id) is not none)
  Burials { over, chain, children }
}

// Ends the waits for mounts that a step has removed, which `gone` already has. Returns the mounts
// that are no longer buried.
fn Snapshots.unbury(
  self,
  edit burials: Burials,
  gone: Set<Id<Mount>>,
  removed: [Id<Mount>],
) -> List<Id<Mount>> {
  cleared = @cascade(edit burials.chain, removed, id => not gone.has(id))
  var exposed = List<Id<Mount>>()
  for id in cleared { exposed.append(burials.over.remove_owner(id)) }
  @cascade(edit burials.children, exposed, id => burials.over.owner_of(id) is not none)
}

// Finds those of `starts` that are neither held nor linked to an owner, unlinks their members, and
// does the same with those in turn. Returns all that it found.
fn Snapshots.cascade(
  self,
  edit links: Groups<Mount, Mount>,
  starts: [Id<Mount>],
  is_held: pure fn(Id<Mount>) -> Bool,
) -> List<Id<Mount>> {
  var found = List<Id<Mount>>(), pending = copy starts
  while pending.pop() is some(id) {
    if is_held(id) or links.owner_of(id) is not none { continue }
    found.push(id)
    pending.append(links.remove_owner(id))
  }

  found
}

// Returns each wanted mount that's left and still buried, with one mount that still buries it.
fn Snapshots.buriers_of(
  self,
  wanted: Set<Id<Mount>>,
  gone: Set<Id<Mount>>,
) -> Map<Id<Mount>, Frozen<Mount>> {
  left = @mounts.by_id.ids().filter(id => not gone.has(id))
  over = @overlaps_among(left).over
  var buriers = Map<Id<Mount>, Frozen<Mount>>()
  for id in left {
    if over.owner_of(id) is some(upper) { buriers[id] = Frozen.of(@mounts.at(upper)) }
  }

  var next = 0
  while next < buriers.size {
    parent = buriers.key_at(next)
    burier = buriers.value_at(next)
    next += 1
    for child in @children.members_of(parent) { _ = buriers.position_or_insert(child, burier) }
  }

  buriers.retain((id, _) => wanted.has(id) and not gone.has(id))
  buriers
}
