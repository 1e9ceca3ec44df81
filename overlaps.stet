// Which mounts lie over which of their siblings.
//
// There can be far too many such pairs to list. But the mounts that lie over any one form a chain,
// from the longest mount point to the shortest, so two links from each mount say it all.

part of unmount

type Overlaps {
  // Links each mount to the nearest of those that lie over it.
  over: Groups<Mount, Mount> = Groups.new(),
  // Links each mount to the next in its chain. That's the nearest sibling with the same mount point
  // and a lower id, or else the same one as in `over`.
  chain: Groups<Mount, Mount> = Groups.new(),
}

// A mount that names a parent. Its folder is its mount point with a slash added, so that sorting
// puts all that it lies over in one run. Without the slash, /a-b would come between /a and /a/b.
data Place { parent: u64, namespace: Str, folder: List<u8>, id: u64, mount: Id<Mount> }

fn Place.contains(self, other: Place) -> Bool {
  @parent == other.parent and @namespace == other.namespace and other.folder.starts_with(@folder)
}

fn Snapshots.place_of(self, id: Id<Mount>) -> Place? {
  mount = @mounts.at(id)
  Place {
    parent: try mount.parent,
    namespace: mount.namespace,
    folder: concat([mount.mount_point, "/"]),
    id: mount.id,
    mount: id,
  }
}

fn Snapshots.overlaps_among(self, ids: [Id<Mount>]) -> Overlaps {
  var places = ids.filter_map(id => @place_of(id))
  places.sort_by(place => (place.parent, place.namespace, place.folder[..], place.id))

  var overlaps = Overlaps {}
  for at, found in last_containers(places) {
    container = places[found else continue]
    place = places[at]
    overlaps.chain.put(container.mount, place.mount)
    if container.folder != place.folder {
      overlaps.over.put(container.mount, place.mount)
    } else if overlaps.over.owner_of(container.mount) is some(upper) {
      overlaps.over.put(upper, place.mount)
    }
  }

  overlaps
}

// For each of these sorted places, finds the last one before it that contains it. A place that's
// stepped over is never tried again, so the time is linear.
fn last_containers(places: [Place]) -> List<Size?> {
  var found = List<Size?>()
  for at, place in places {
    var candidate = Size.of(at - 1)
    while candidate is some(earlier) and not places[earlier].contains(place) {
      candidate = found[earlier]
    }

    found.push(candidate)
  }

  found
}
