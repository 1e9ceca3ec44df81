import ./snapshot { parse_snapshot }

// Takes each namespace's name and the lines of its snapshot.
fn snapshots_of(files: [(Str, Str)]) -> Snapshots {
  var mounts = List<Mount>()
  for (namespace, lines) in files { mounts.append(parse_snapshot(namespace, lines)) }
  Snapshots.of(mounts)
}

test "an id names a different mount in each namespace" {
  snapshots = snapshots_of([("host", "1 - /a - - idle"), ("web", "1 - /b - - idle")])
  expect snapshots.get("host", 1) is some(mount) and mount.mount_point == "/a"
  expect snapshots.get("web", 1) is some(other) and other.mount_point == "/b"
  expect snapshots.get("web", 2) is none and snapshots.get("db", 1) is none
}

test "an id can't be used twice in one namespace" {
  expect snapshots_of([("web", "1 - / - - idle\n1 - /a - - busy")]) fails DuplicateId(error)
    and "{error}" == "snapshot web, line 2: an earlier line has id 1 too"
}
