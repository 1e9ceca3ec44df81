// Lemmas about the order of places.

part of unmount

proof fn prefix_sorts_first(prefix: [u8], bytes: [u8]) {
  require bytes.starts_with(prefix)
  claim prefix <= bytes

  less_past(prefix, bytes, prefix.size)
}

// The strings that begin with a prefix are all in one run, which begins with the prefix itself.
proof fn prefix_of_between(prefix: [u8], middle: [u8], last: [u8]) {
  require prefix <= middle <= last and last.starts_with(prefix)
  claim middle.starts_with(prefix)

  size = min(prefix.size, middle.size)
  if prefix[..size] == middle[..size] {
    less_past(middle, prefix, size)
  } else {
    less_before(middle, prefix, size)
    less_before(last, middle, size)
  }
}

proof fn contains_between(first: Place, middle: Place, last: Place) {
  require not sorts_before(middle, first) and not sorts_before(last, middle)
  require first.contains(last)
  claim first.contains(middle)

  prefix_of_between(first.folder, middle.folder, last.folder)
}

proof fn containers_contain_between(places: [Place], middle: Int, last: Int) {
  require are_sorted(places) and 0 <= middle < last < places.size
  claim every first in 0..middle {
    if places[first].contains(places[last]) { places[first].contains(places[middle]) }
  } by {
    contains_between(places[first], places[middle], places[last])
  }
}

proof fn place_matches_mount(snapshots: Snapshots, a: Place, b: Place) {
  require snapshots.is_place(a) and snapshots.is_place(b)
  claim snapshots.is_over(a.mount, b.mount) == (a.contains(b) and a.folder != b.folder)
  claim snapshots.is_up_chain(a.mount, b.mount) == (a.contains(b) and sorts_before(a, b))
  claim a.mount == b.mount or sorts_before(a, b) or sorts_before(b, a)
  claim if snapshots.is_over(a.mount, b.mount) { sorts_before(a, b) }

  upper = snapshots.mounts.at(a.mount).mount_point
  lower = snapshots.mounts.at(b.mount).mount_point
  prove (a.folder == b.folder) == (upper == lower)
  prove lower.starts_with(a.folder) == (b.folder.starts_with(a.folder) and a.folder != b.folder)
  if b.folder.starts_with(a.folder) { prefix_sorts_first(a.folder, b.folder) }
}

// True if the order of the places and their folders say just which mounts are above which.
spec fn Snapshots.are_places(self, ids: [Id<Mount>], places: [Place]) -> Bool {
  (every place in places { ids.has(place.mount) })
    and (every i, a in places {
      every j, b in places {
        @is_up_chain(a.mount, b.mount) == (i < j and a.contains(b))
          and @is_over(a.mount, b.mount) == (i < j and a.contains(b) and a.folder != b.folder)
          and if a.contains(b) and a.folder != b.folder { i < j }
      }
    })
    and every id in ids {
      (any place in places { place.mount == id }) or every other: Id<Mount> {
        not @is_over(id, other)
          and not @is_over(other, id)
          and not @is_up_chain(id, other)
          and not @is_up_chain(other, id)
      }
    }
}

proof fn places_match_mounts(snapshots: Snapshots, ids: [Id<Mount>], places: [Place]) {
  require are_sorted(places) and places.all_distinct(place => place.mount)
  require every place in places { snapshots.is_place(place) and ids.has(place.mount) }
  require every id in ids {
    snapshots.mounts.has(id)
      and (snapshots.mounts.at(id).parent is none or any place in places { place.mount == id })
  }

  claim snapshots.are_places(ids, places)

  prove every i, a in places {
    every j, b in places {
      snapshots.is_up_chain(a.mount, b.mount) == (i < j and a.contains(b))
        and snapshots.is_over(a.mount, b.mount)
          == (i < j and a.contains(b) and a.folder != b.folder)
        and if a.contains(b) and a.folder != b.folder { i < j }
    }
  } by {
    place_matches_mount(snapshots, a, b)
  }
}

// A mount's links follow from the last place that contains its own, and from that one's links.
proof fn links_from_container(
  snapshots: Snapshots,
  ids: [Id<Mount>],
  places: [Place],
  overlaps: Overlaps,
  at: Size,
  found: Size?,
) {
  require are_sorted(places) and snapshots.are_places(ids, places)
  require is_last_container(places, at, found)
  require if found is some(earlier) { snapshots.has_links(ids, overlaps, places[earlier].mount) }

  spec id = places[at].mount
  spec next = if found is some(earlier) { some(places[earlier].mount) } else { none }
  spec nearest = if found is some(earlier) and places[earlier].folder == places[at].folder {
    overlaps.over.owner_of(places[earlier].mount)
  } else {
    next
  }

  claim snapshots.is_linked(ids, next, other => snapshots.is_up_chain(other, id))
  claim snapshots.is_linked(ids, nearest, other => snapshots.is_over(other, id))

  if found is some(earlier) {
    containers_contain_between(places, earlier, at)
    if places[earlier].folder == places[at].folder {
      prove every other in ids {
        snapshots.is_over(other, id) == snapshots.is_over(other, places[earlier].mount)
      }
    }
  }
}
