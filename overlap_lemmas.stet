// Lemmas about the order of places.

part of unmount

// The places that one is a prefix of all come in one run, just after it.
proof fn prefixes_hold_between(places: [Place], middle: Int, last: Int) {
  require are_sorted(places) and 0 <= middle < last < places.size
  claim every first in 0..middle {
    if places[first].is_prefix_of(places[last]) { places[first].is_prefix_of(places[middle]) }
  }
}

// True if the order of the places and their paths say just which mounts are above which.
spec fn Snapshots.are_places(self, ids: [Id<Mount>], places: [Place]) -> Bool {
  (every place in places { ids.has(place.mount) })
    and (every i, a in places {
      every j, b in places {
        @is_up_pile(a.mount, b.mount) == (i < j and a.is_prefix_of(b))
          and @is_over(a.mount, b.mount) == (i < j and a.is_prefix_of(b) and a.path != b.path)
          and if a.is_prefix_of(b) and a.path != b.path { i < j }
      }
    })
    and every id in ids {
      (any place in places { place.mount == id }) or every other: Id<Mount> {
        not @is_over(id, other)
          and not @is_over(other, id)
          and not @is_up_pile(id, other)
          and not @is_up_pile(other, id)
      }
    }
}

proof fn places_match_mounts(snapshots: Snapshots, ids: [Id<Mount>], places: [Place]) {
  require are_sorted(places) and places.all_distinct(place => place.mount)
  require every place in places { snapshots.is_place(place) and ids.has(place.mount) }
  require every id in ids {
    snapshots.mounts.has(id)
      and (snapshots.mounts.at(id).parent is none or any place in places { place.mount == id })
  }

  claim snapshots.are_places(ids, places)
}

// A mount's links follow from the last prefix of its place, and from that one's links.
proof fn links_from_prefix(
  snapshots: Snapshots,
  ids: [Id<Mount>],
  places: [Place],
  overlaps: Overlaps,
  at: Size,
  found: Size?,
) {
  require are_sorted(places) and snapshots.are_places(ids, places)
  require is_last_prefix(places, at, found)
  require if found is some(earlier) { snapshots.has_links(ids, overlaps, places[earlier].mount) }

  spec id = places[at].mount
  spec next = if found is some(earlier) { some(places[earlier].mount) } else { none }
  spec nearest = if found is some(earlier) and places[earlier].path == places[at].path {
    overlaps.over.owner_of(places[earlier].mount)
  } else {
    next
  }

  claim snapshots.is_nearest(ids, next, other => snapshots.is_up_pile(other, id))
  claim snapshots.is_nearest(ids, nearest, other => snapshots.is_over(other, id))

  if found is some(earlier) { prefixes_hold_between(places, earlier, at) }
}
