// Which mounts lie over which of their siblings.
//
// There can be far too many such pairs to list. But the mounts that lie over any one form a *pile*,
// from the longest mount point up to the shortest, so two links from each mount say it all.

part of unmount

type Overlaps {
  // Links each mount to the nearest of those that lie over it.
  over: Groups<Mount, Mount> = Groups.new(),
  // Links each mount to the next in its pile. That's the nearest sibling with the same mount point
  // and a lower id, or else the same one as in `over`.
  pile: Groups<Mount, Mount> = Groups.new(),
}

spec fn Snapshots.is_over(self, upper: Id<Mount>, lower: Id<Mount>) -> Bool {
  opaque
  @mounts.get(upper) is some(a) and @mounts.get(lower) is some(b) and lies_over(a, b)
}

// True if the upper mount is anywhere further up the lower one's pile.
spec fn Snapshots.is_up_pile(self, upper: Id<Mount>, lower: Id<Mount>) -> Bool {
  opaque
  a = @mounts.get(upper) else return false
  b = @mounts.get(lower) else return false
  lies_over(a, b)
    or (a.parent is not none
      and (a.namespace, a.parent, a.mount_point) == (b.namespace, b.parent, b.mount_point)
      and a.id < b.id)
}

// True if the link is to the nearest of `ids` that's above a mount, or is none if none is.
spec fn Snapshots.is_nearest(
  self,
  ids: [Id<Mount>],
  link: Id<Mount>?,
  is_above: fn(Id<Mount>) -> Bool,
) -> Bool {
  nearest = link else return every other in ids { not is_above(other) }
  ids.has(nearest) and is_above(nearest) and every other in ids {
    if is_above(other) { other == nearest or @is_up_pile(other, nearest) }
  }
}

spec fn Snapshots.has_links(self, ids: [Id<Mount>], overlaps: Overlaps, id: Id<Mount>) -> Bool {
  @is_nearest(ids, overlaps.over.owner_of(id), other => @is_over(other, id))
    and @is_nearest(ids, overlaps.pile.owner_of(id), other => @is_up_pile(other, id))
}

spec fn Snapshots.are_overlaps(self, ids: [Id<Mount>], overlaps: Overlaps) -> Bool {
  overlaps.over.joins(@mounts.by_id, @mounts.by_id)
    and overlaps.pile.joins(@mounts.by_id, @mounts.by_id)
    and every id in ids { @mounts.has(id) and @has_links(ids, overlaps, id) }
}

// A mount that names a parent. Its path is its mount point with a slash added, so that sorting
// puts all that it lies over in one run. Without the slash, /a-b would come between /a and /a/b.
data Place { parent: u64, namespace: Str, path: List<u8>, id: u64, mount: Id<Mount> }

// True if the two are siblings, and the other's path begins with this one's, or is the same.
fn Place.is_prefix_of(self, other: Place) -> Bool {
  @parent == other.parent and @namespace == other.namespace and other.path.starts_with(@path)
}

spec fn sorts_before(a: Place, b: Place) -> Bool {
  (a.parent, a.namespace, a.path, a.id) < (b.parent, b.namespace, b.path, b.id)
}

spec fn are_sorted(places: [Place]) -> Bool {
  every at, place in places {
    every earlier in 0..at { not sorts_before(place, places[earlier]) }
  }
}

spec fn Snapshots.is_place(self, place: Place) -> Bool {
  @mounts.get(place.mount) is some(mount)
    and mount.parent == place.parent
    and mount.namespace == place.namespace
    and mount.mount_point + ['/'] == place.path
    and mount.id == place.id
}

fn Snapshots.place_of(self, id: Id<Mount>) -> Place? {
  require @mounts.has(id)
  claim if result is some(place) {
    place.mount == id and @is_place(place)
  } else {
    @mounts.at(id).parent is none
  }

  mount = @mounts.at(id)
  Place {
    parent: try mount.parent,
    namespace: mount.namespace,
    path: concat([mount.mount_point, "/"]),
    id: mount.id,
    mount: id,
  }
}

fn Snapshots.sorted_places(self, ids: [Id<Mount>]) -> List<Place> {
  proved require ids.all_distinct(id => id) and every id in ids { @mounts.has(id) }
  claim are_sorted(result) and result.all_distinct(place => place.mount)
  claim every place in result { @is_place(place) and ids.has(place.mount) }
  claim every id in ids {
    @mounts.at(id).parent is none or any place in result { place.mount == id }
  }

  var places = ids.filter_map(id => @place_of(id))
  places.sort_by(place => (place.parent, place.namespace, place.path[..], place.id))
  places
}

fn Snapshots.overlaps_among(self, ids: [Id<Mount>]) -> Overlaps {
  proved require ids.all_distinct(id => id) and every id in ids { @mounts.has(id) }
  claim never panics
  claim terminates
  claim @are_overlaps(ids, result)

  places = @sorted_places(ids)
  prefixes = last_prefixes(places)
  proof places_match_mounts(self, ids, places)
  var overlaps = Overlaps {}
  for at, place in places {
    invariant overlaps.over.joins(@mounts.by_id, @mounts.by_id)
    invariant overlaps.pile.joins(@mounts.by_id, @mounts.by_id)
    invariant every done in 0..at { @has_links(ids, overlaps, places[done].mount) }
    invariant every id: Id<Mount> {
      (overlaps.over.owner_of(id) is none and overlaps.pile.owner_of(id) is none)
        or any done in 0..at { places[done].mount == id }
    }

    proof links_from_prefix(self, ids, places, overlaps, at, prefixes[at])
    prefix = places[prefixes[at] else continue]
    overlaps.pile.put(prefix.mount, place.mount)
    if prefix.path != place.path {
      overlaps.over.put(prefix.mount, place.mount)
    } else if overlaps.over.owner_of(prefix.mount) is some(upper) {
      overlaps.over.put(upper, place.mount)
    }
  }

  overlaps
}

// For each of these sorted places, finds the last one before it that's a prefix of it. A place
// that's skipped is never tried again, so the time is linear.
fn last_prefixes(places: [Place]) -> List<Size?> {
  proved require are_sorted(places)
  claim never panics
  claim terminates
  claim result.size == places.size
  claim every at in 0..places.size { is_last_prefix(places, at, result[at]) }

  var found = List<Size?>()
  for at, place in places {
    invariant found.size == at

    var candidate = Size.of(at - 1)
    while candidate is some(earlier) and not places[earlier].is_prefix_of(place) {
      decreases (candidate else -1) + 1
      invariant has_no_prefix_after(places, at, candidate)

      // Any earlier prefix of this place is also a prefix of the candidate, so none is missed.
      proof prefixes_hold_between(places, earlier, at)
      candidate = found[earlier]
    }

    found.push(candidate)
  }

  found
}

spec fn is_last_prefix(places: [Place], at: Int, found: Size?) -> Bool {
  has_no_prefix_after(places, at, found)
    and if found is some(earlier) { places[earlier].is_prefix_of(places[at]) }
}

// True if no place between the candidate and the one at `at` is a prefix of the latter.
spec fn has_no_prefix_after(places: [Place], at: Int, candidate: Size?) -> Bool {
  (candidate else -1) < at < places.size and every between in (candidate else -1) + 1..at {
    not places[between].is_prefix_of(places[at])
  }
}
