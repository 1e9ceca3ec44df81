// Lemmas about buried mounts.

part of unmount

spec fn count_linked(links: Groups<Mount, Mount>, ids: [Id<Mount>]) -> Int {
  ids.count(id => links.owner_of(id) is not none)
}

proof fn fewer_links(before: Groups<Mount, Mount>, after: Groups<Mount, Mount>, ids: [Id<Mount>]) {
  require every id in ids {
    after.owner_of(id) is none or before.owner_of(id) is not none
  }

  claim count_linked(after, ids) <= count_linked(before, ids)
  claim if any id in ids {
    after.owner_of(id) is none and before.owner_of(id) is not none
  } {
    count_linked(after, ids) < count_linked(before, ids)
  }

  if not ids.is_empty() { fewer_links(before, after, ids[..ids.size - 1]) }
}

// A number that falls from each mount to its parent.
spec fn Snapshots.depth(self, id: Id<Mount>) -> Int {
  mount = @mounts.get(id) else return 0
  rank = @mount_ranks.get((mount.namespace, mount.id)) else return 0
  rank - Int.min_value()
}

proof fn buries_at(snapshots: Snapshots, burier: Mount, mount: Mount, depth: Hops) {
  require snapshots.buries_within(burier, mount, depth.count)
  claim snapshots.buries(burier, mount)
}

// A mount is buried by just those that lie over it, and those that bury its parent.
proof fn buries_here_or_above(snapshots: Snapshots, burier: Mount, id: Id<Mount>) {
  require snapshots.mounts.has(id)

  spec mount = snapshots.mounts.at(id)
  claim snapshots.buries(burier, mount)
    == ((snapshots.holds(burier) and lies_over(burier, mount))
      or (snapshots.children.owner_of(id) is some(parent)
        and snapshots.buries(burier, snapshots.mounts.at(parent))))

  if snapshots.holds(burier) and lies_over(burier, mount) {
    buries_at(snapshots, burier, mount, Hops { count: 0 })
  }

  if snapshots.children.owner_of(id) is some(parent_id) {
    parent = snapshots.mounts.at(parent_id)
    prove snapshots.covers(mount, parent)
    prove every depth: Hops {
      if snapshots.buries_within(burier, parent, depth.count) { snapshots.buries(burier, mount) }
    } by {
      prove snapshots.buries_within(burier, parent, max(depth.count, 0))
      buries_at(snapshots, burier, mount, Hops { count: max(depth.count, 0) + 1 })
    }
  }

  prove every depth: Hops {
    if snapshots.buries_within(burier, mount, depth.count) and not lies_over(burier, mount) {
      snapshots.children.owner_of(id) is some(parent)
        and snapshots.buries(burier, snapshots.mounts.at(parent))
    }
  } by {
    prove every parent: Mount {
      if snapshots.buries_within(burier, parent, depth.count - 1) {
        snapshots.buries(burier, parent)
      }
    } by {
      buries_at(snapshots, burier, parent, Hops { count: depth.count - 1 })
    }
  }
}

// True if a mount that isn't gone buries this one.
spec fn Snapshots.is_buried_after(self, gone: Set<Id<Mount>>, id: Id<Mount>) -> Bool {
  @mounts.get(id) is some(mount)
    and any burier: Mount { @buries(burier, mount) and not @is_in(gone, burier) }
}

// True if the mount isn't gone, and is still buried.
spec fn Snapshots.is_left_buried(self, gone: Set<Id<Mount>>, mount: Mount) -> Bool {
  @find(mount) is some(id) and not gone.has(id) and @is_buried_after(gone, id)
}

// True if a mount that isn't gone lies over this one.
spec fn Snapshots.has_upper(self, gone: Set<Id<Mount>>, id: Id<Mount>) -> Bool {
  any upper: Id<Mount> { @is_over(upper, id) and not gone.has(upper) }
}

proof fn buried_here_or_above(snapshots: Snapshots, gone: Set<Id<Mount>>, id: Id<Mount>) {
  require snapshots.mounts.has(id)
  claim snapshots.is_buried_after(gone, id)
    == (snapshots.has_upper(gone, id)
      or (snapshots.children.owner_of(id) is some(parent)
        and snapshots.is_buried_after(gone, parent)))

  mount = snapshots.mounts.at(id)
  prove every upper: Id<Mount> {
    if snapshots.is_over(upper, id) and not gone.has(upper) { snapshots.is_buried_after(gone, id) }
  } by {
    buries_here_or_above(snapshots, snapshots.mounts.at(upper), id)
  }

  prove every burier: Mount {
    if snapshots.children.owner_of(id) is some(parent)
        and snapshots.buries(burier, snapshots.mounts.at(parent)) {
      snapshots.buries(burier, mount)
    }
  }
}

proof fn pile_goes_on(snapshots: Snapshots, upper: Id<Mount>, middle: Id<Mount>, lower: Id<Mount>) {
  require snapshots.is_up_pile(upper, middle)
  claim if snapshots.is_up_pile(middle, lower) { snapshots.is_up_pile(upper, lower) }
  claim if snapshots.is_over(middle, lower) { snapshots.is_over(upper, lower) }
}

// A mount is cleared just when it's gone, and so is every mount further up its pile.
proof fn cleared_is_all_gone(
  snapshots: Snapshots,
  gone: Set<Id<Mount>>,
  burials: Burials,
  id: Id<Mount>,
) {
  require snapshots.are_overlaps(burials.ids, burials.overlaps) and burials.ids.has(id)
  require are_left(burials.overlaps.pile, burials.pile, it => burials.is_cleared(gone, it))
  decreases (snapshots.mounts.at(id).mount_point.size, snapshots.mounts.at(id).id)
  claim burials.is_cleared(gone, id)
    == (gone.has(id) and every upper in burials.ids {
      if snapshots.is_up_pile(upper, id) { gone.has(upper) }
    })

  prove snapshots.has_links(burials.ids, burials.overlaps, id)

  if burials.overlaps.pile.owner_of(id) is some(next) {
    cleared_is_all_gone(snapshots, gone, burials, next)
    prove every upper in burials.ids {
      if snapshots.is_up_pile(upper, next) { snapshots.is_up_pile(upper, id) }
    }
  }
}

proof fn waits_for_upper(
  snapshots: Snapshots,
  gone: Set<Id<Mount>>,
  burials: Burials,
  id: Id<Mount>,
) {
  require snapshots.are_burials_after(gone, burials) and burials.lineage.has(id)
  claim (burials.over.owner_of(id) is not none) == snapshots.has_upper(gone, id)

  prove snapshots.has_links(burials.ids, burials.overlaps, id)

  if burials.overlaps.over.owner_of(id) is some(nearest) {
    cleared_is_all_gone(snapshots, gone, burials, nearest)
    prove every upper in burials.ids {
      if snapshots.is_up_pile(upper, nearest) { snapshots.is_over(upper, id) }
    } by {
      pile_goes_on(snapshots, upper, nearest, id)
    }
  }
}

// A mount waits just while it's buried. This is why parents mustn't form a loop.
proof fn waits_while_buried(
  snapshots: Snapshots,
  gone: Set<Id<Mount>>,
  burials: Burials,
  id: Id<Mount>,
) {
  require snapshots.are_burials_after(gone, burials) and burials.lineage.has(id)
  decreases snapshots.depth(id)
  claim burials.has(id) == snapshots.is_buried_after(gone, id)

  waits_for_upper(snapshots, gone, burials, id)
  buried_here_or_above(snapshots, gone, id)
  if snapshots.children.owner_of(id) is some(parent) {
    waits_while_buried(snapshots, gone, burials, parent)
  }
}

proof fn buried_has_burier(
  snapshots: Snapshots,
  gone: Set<Id<Mount>>,
  lineage: Set<Id<Mount>>,
  buriers: Map<Id<Mount>, Frozen<Mount>>,
  id: Id<Mount>,
) {
  require snapshots.has_all_children(gone) and snapshots.is_lineage(lineage)
  require every it in lineage {
    if not gone.has(it) and snapshots.has_upper(gone, it) { buriers.has(it) }
  }

  require every child: Id<Mount> {
    if snapshots.children.owner_of(child) is some(parent) and buriers.has(parent) {
      buriers.has(child)
    }
  }

  require lineage.has(id) and not gone.has(id) and snapshots.is_buried_after(gone, id)
  decreases snapshots.depth(id)
  claim buriers.has(id)

  buried_here_or_above(snapshots, gone, id)
  if not snapshots.has_upper(gone, id) and snapshots.children.owner_of(id) is some(parent) {
    buried_has_burier(snapshots, gone, lineage, buriers, parent)
  }
}
