// The package's private functions. What a caller can see is tested in tests/.

import ./tests/helpers { name_of, snapshots_of, three_levels }

test "a search leaves out the copies that an earlier one has seen" {
  snapshots = three_levels()
  var seen = Set<Id<Mount>>()
  _ = snapshots.copies_of(snapshots.id_of("pod", 1), edit seen)
  copies = snapshots.copies_of(snapshots.id_of("host", 1), edit seen)
  expect copies.map(id => name_of(snapshots.mounts.at(id))) == ["host:1", "web:1", "web:2"]
}

test "a child that's gone doesn't cover its parent" {
  snapshots = snapshots_of(web: "1 - /a - - idle\n2 1 /a/b - - idle\n3 1 /a/c - - idle")
  parent = snapshots.id_of("web", 1)
  var gone = Set.of([snapshots.id_of("web", 2)])
  expect snapshots.blocker_at(parent, gone) is some(blocker)
    and blocker.covered_by.map(name_of) == ["web:3"]
  gone.add(snapshots.id_of("web", 3))
  expect snapshots.blocker_at(parent, gone) is none
}

test "a mount is linked to the nearest sibling over it, and piled with those at its own place" {
  host = """
    1 9 /a/b/c - - idle
    2 9 /a/b - - idle
    3 9 /a-b - - idle
    4 9 /a - - idle
    6 9 /a/b - - idle
    5 9 /a/d - - idle
    7 8 /a/b - - idle
    8 - /a - - idle
    """
  snapshots = snapshots_of(host, web: "1 9 /a/b/c/d - - idle\n2 - /a - - idle\n3 - /a/b - - idle")

  ids = snapshots.mounts.by_id.ids()
  overlaps = snapshots.overlaps_among(ids)
  expect links_in(snapshots, overlaps.over) == ["1 to 6", "2 to 4", "6 to 4", "5 to 4"]
  expect links_in(snapshots, overlaps.pile) == ["1 to 6", "2 to 4", "6 to 2", "5 to 4"]
}

fn links_in(snapshots: Snapshots, links: Groups<Mount, Mount>) -> List<Text> {
  snapshots.mounts.by_id.ids().filter_map(id => {
    "{snapshots.mounts.at(id).id} to {snapshots.mounts.at(try links.owner_of(id)).id}"
  })
}
