import ./snapshot { parse_snapshot }

// Takes each namespace's name and the lines of its snapshot.
fn snapshots_of(files: [(Str, Str)]) -> Snapshots {
  var mounts = List<Mount>()
  for (namespace, lines) in files { mounts.append(parse_snapshot(namespace, lines)) }
  Snapshots.of(mounts)
}

test "an id names a different mount in each namespace" {
  snapshots = snapshots_of([("host", "1 - /a - - idle"), ("web", "1 - /b - - idle")])
  expect snapshots.get("host", 1) is some(mount) and mount.mount_point == "/a"
  expect snapshots.get("web", 1) is some(other) and other.mount_point == "/b"
  expect snapshots.get("web", 2) is none and snapshots.get("db", 1) is none
}

test "an empty list of mounts is accepted" { expect Snapshots.of([]).get("host", 1) is none }

test "namespaces are listed once each, by their own bytes" {
  stray = system.decode_file_name([0x80])
  names: List<Text> = ["web", "é", "", stray, "Z", "web", ".job", "é"]
  mounts = List.filled_by(names.size, at => parse_snapshot(names[at], "{at} - / - - idle")[0])
  expect Snapshots.of(mounts).namespaces() == ["", ".job", "Z", "web", stray, "é"]
  expect Snapshots.of([]).namespaces().is_empty()
}

test "an id can't be used twice in one namespace" {
  expect snapshots_of([("web", "1 - / - - idle\n1 - /a - - busy")]) fails BadLine {
    namespace: "web",
    line_number: 2,
    problem: :duplicate_id,
  }
}

test "parents can't form a loop, and the line that's blamed is part of it" {
  expect snapshots_of([
    ("web", "1 2 /c - - idle\n2 3 /a - - idle\n3 2 /b - - idle"),
  ]) fails BadLine { namespace: "web", line_number: 2 | 3, problem: :parent_loop }
  expect snapshots_of([("host", "1 2 / - - idle"), ("web", "2 1 / - - idle")]) succeeds
}

test "a mount can't be a slave of its own group" {
  expect snapshots_of([("web", "1 - / 5 5 idle")]) fails BadLine {
    namespace: "web",
    line_number: 1,
    problem: :master_loop,
  }
}

test "masters can't form a loop across namespaces" {
  expect snapshots_of([
    ("host", "1 - / 9 1 idle\n2 - / 1 2 idle"),
    ("web", "\n1 - / 2 1 idle"),
  ]) fails BadLine { line_number: 2, problem: :master_loop, .. }
}

fn name_of(mount: Mount) -> Text { "{mount.namespace}:{mount.id}" }

fn reach_of(snapshots: Snapshots, namespace: Str, id: u64) -> Text {
  snapshots.reach(namespace, id).map(name_of).join(" ")
}

// Group 1 is the master of group 2, which is the master of group 3. Group 4 is unrelated.
fn three_levels() -> Snapshots {
  snapshots_of([
    ("host", "1 - /data 1 - idle\n2 - /private - - idle\n3 - /other 4 - idle"),
    ("web", "1 - /data 1 - idle\n2 - /plain-slave - 1 idle\n3 - /other 4 - idle"),
    ("pod", "1 - /shared-slave 2 1 idle\n2 - /its-peer 2 - idle"),
    ("job", "1 - /nested 3 2 idle\n2 - /leaf - 3 idle"),
  ])
}

test "an unmount reaches peers, slaves, their peers and their slaves" {
  expect reach_of(three_levels(), "host", 1) == "host:1 web:1 web:2 pod:1 pod:2 job:1 job:2"
  expect reach_of(three_levels(), "web", 1) == "web:1 host:1 web:2 pod:1 pod:2 job:1 job:2"
}

test "a private mount goes alone" { expect reach_of(three_levels(), "host", 2) == "host:2" }

test "a slave reaches neither its master nor its master's other slaves" {
  expect reach_of(three_levels(), "web", 2) == "web:2"
  expect reach_of(three_levels(), "pod", 1) == "pod:1 pod:2 job:1 job:2"
}

test "a slave doesn't reach its master's master, or the master of one of its peers" {
  expect reach_of(three_levels(), "job", 1) == "job:1 job:2"
  expect reach_of(three_levels(), "pod", 2) == "pod:2 pod:1 job:1 job:2"
}

test "slaves of a group that no snapshot shows aren't peers" {
  snapshots = snapshots_of([("web", "1 - /a - 9 idle\n2 - /b - 9 idle")])
  expect reach_of(snapshots, "web", 1) == "web:1"
}

test "peers may name different masters" {
  snapshots =
    snapshots_of([("host", "1 - /a 1 - idle\n2 - /b 2 - busy\n3 - /c 3 1 idle\n4 - /d 3 2 idle")])
  expect reach_of(snapshots, "host", 1) == "host:1 host:3 host:4"
  expect reach_of(snapshots, "host", 4) == "host:4 host:3"
}

test "a mount that isn't in the snapshots has no reach" {
  expect three_levels().reach("host", 9) fails UnknownMount(error)
    and "{error}" == "there is no mount 9 in namespace host"
  expect three_levels().reach("db", 1) fails UnknownMount { namespace: "db", id: 1 }
}

fn refusal_of(snapshots: Snapshots, namespace: Str, id: u64) -> Text? {
  _ = snapshots.reach(namespace, id) catch Refusal(refusal) { return "{refusal}" }
  none
}

test "a busy or covered mount can't be unmounted" {
  snapshots = snapshots_of([("web", "3 2 /b/c - - idle\n1 - /a - - busy\n2 - /b - - idle")])
  expect refusal_of(snapshots, "web", 1) == "mount 1 at /a in namespace web is busy"
  expect refusal_of(snapshots, "web", 2)
    == "mount 2 at /b in namespace web is covered by mount 3 at /b/c"
  expect reach_of(snapshots, "web", 3) == "web:3"
}

test "a refusal explains every copy that's in the way, in any namespace" {
  snapshots = snapshots_of([
    ("host", "1 - /data 1 - idle"),
    ("web", "1 - /data 2 1 busy\n2 1 /data - - idle\n3 1 /data/x - - busy"),
    ("job", "1 - /in - 2 busy"),
  ])

  expect refusal_of(snapshots, "host", 1) == """
    mount 1 at /data in namespace web is busy, and covered by mount 2 at /data, mount 3 at /data/x
    mount 1 at /in in namespace job is busy
    """
}

test "a busy parent or master doesn't stand in a slave's way" {
  snapshots = snapshots_of([("web", "1 - / 1 - busy\n2 1 /a - 1 idle")])
  expect reach_of(snapshots, "web", 2) == "web:2"
}

test "a child covers only the parent in its own namespace" {
  snapshots = snapshots_of([("host", "1 - /a - - idle"), ("web", "2 1 /a/b - - idle")])
  expect reach_of(snapshots, "host", 1) == "host:1"
}

test "a child covers its parent even if it's a copy too" {
  snapshots = snapshots_of([("web", "1 - /a 1 - idle\n2 1 /a/b 1 - idle")])
  expect refusal_of(snapshots, "web", 2)
    == "mount 1 at /a in namespace web is covered by mount 2 at /a/b"
}

test "a refusal's text leaves out no child, however many there are" {
  ids = List.filled_by(each(4, 2000), at => at + 2)
  children = ids.map(id => "{id} 1 /a/{id} - - idle").join("\n")
  labels = ids.map(id => "mount {id} at /a/{id}").join(", ")
  expect refusal_of(snapshots_of([("web", "1 - /a - - idle\n{children}")]), "web", 1)
    == "mount 1 at /a in namespace web is covered by {labels}"
}

test "a very long mount point is shortened, but doesn't push the reason out of a refusal" {
  path = "/a".repeat(2000)
  expect refusal_of(snapshots_of([("web", "1 - {path} - - busy")]), "web", 1)
    == "mount 1 at \"{path[..1000]}...\" in namespace web is busy"
}

test "a search leaves out the copies that an earlier one has seen" {
  snapshots = three_levels()
  var seen = Set<Id<Mount>>()
  _ = snapshots.copies_of(snapshots.id_of("pod", 1), edit seen)
  copies = snapshots.copies_of(snapshots.id_of("host", 1), edit seen)
  expect copies.map(id => name_of(snapshots.mounts.at(id))) == ["host:1", "web:1", "web:2"]
}

test "a child that's gone doesn't cover its parent" {
  snapshots = snapshots_of([("web", "1 - /a - - idle\n2 1 /a/b - - idle\n3 1 /a/c - - idle")])
  parent = snapshots.id_of("web", 1)
  var gone = Set.of([snapshots.id_of("web", 2)])
  expect snapshots.blocker_at(parent, gone) is some(blocker)
    and blocker.covered_by.map(name_of) == ["web:3"]
  gone.add(snapshots.id_of("web", 3))
  expect snapshots.blocker_at(parent, gone) is none
}

test "a mount is linked to the nearest sibling over it, and piled with those at its own place" {
  snapshots = snapshots_of([
    ("host", "1 9 /a/b/c - - idle\n2 9 /a/b - - idle\n3 9 /a-b - - idle\n4 9 /a - - idle"),
    ("host", "6 9 /a/b - - idle\n5 9 /a/d - - idle\n7 8 /a/b - - idle\n8 - /a - - idle"),
    ("web", "1 9 /a/b/c/d - - idle\n2 - /a - - idle\n3 - /a/b - - idle"),
  ])

  ids = snapshots.mounts.by_id.ids()
  overlaps = snapshots.overlaps_among(ids)
  expect links_in(snapshots, overlaps.over) == ["1 to 6", "2 to 4", "6 to 4", "5 to 4"]
  expect links_in(snapshots, overlaps.pile) == ["1 to 6", "2 to 4", "6 to 2", "5 to 4"]
}

fn links_in(snapshots: Snapshots, links: Groups<Mount, Mount>) -> List<Text> {
  snapshots.mounts.by_id.ids().filter_map(id => {
    "{snapshots.mounts.at(id).id} to {snapshots.mounts.at(try links.owner_of(id)).id}"
  })
}
