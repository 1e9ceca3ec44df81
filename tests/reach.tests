// Reaches, and their refusals.

import ../unmount { Refusal, Snapshots, UnknownMount }
import ./helpers { name_of, snapshots_of, three_levels }

// The copies, or else the refusal.
fn reach_of(snapshots: Snapshots, namespace: Str, id: u64) -> Text {
  snapshots.reach(namespace, id).map(name_of).join(" ") catch Refusal(refusal) { "{refusal}" }
}

test "an unmount reaches peers, slaves, their peers and their slaves" {
  expect reach_of(three_levels(), "host", 1) == "host:1 web:1 web:2 pod:1 pod:2 job:1 job:2"
  expect reach_of(three_levels(), "web", 1) == "web:1 host:1 web:2 pod:1 pod:2 job:1 job:2"
}

test "a private mount goes alone" { expect reach_of(three_levels(), "host", 2) == "host:2" }

test "a slave reaches neither its master nor its master's other slaves" {
  expect reach_of(three_levels(), "web", 2) == "web:2"
  expect reach_of(three_levels(), "pod", 1) == "pod:1 pod:2 job:1 job:2"
}

test "a slave doesn't reach its master's master, or the master of one of its peers" {
  expect reach_of(three_levels(), "job", 1) == "job:1 job:2"
  expect reach_of(three_levels(), "pod", 2) == "pod:2 pod:1 job:1 job:2"
}

test "slaves of a group that no snapshot shows aren't peers" {
  snapshots = snapshots_of(web: "1 - /a - 9 idle\n2 - /b - 9 idle")
  expect reach_of(snapshots, "web", 1) == "web:1"
}

test "peers may name different masters" {
  snapshots =
    snapshots_of(host: "1 - /a 1 - idle\n2 - /b 2 - busy\n3 - /c 3 1 idle\n4 - /d 3 2 idle")
  expect reach_of(snapshots, "host", 1) == "host:1 host:3 host:4"
  expect reach_of(snapshots, "host", 4) == "host:4 host:3"
}

test "a mount that isn't in the snapshots has no reach" {
  expect three_levels().reach("host", 9) fails UnknownMount(error)
    and "{error}" == "there is no mount 9 in namespace host"
  expect three_levels().reach("db", 1) fails UnknownMount { namespace: "db", id: 1 }
}

test "a busy or covered mount can't be unmounted" {
  snapshots = snapshots_of(web: "3 2 /b/c - - idle\n1 - /a - - busy\n2 - /b - - idle")
  expect reach_of(snapshots, "web", 1) == "mount 1 at /a in namespace web is busy"
  expect reach_of(snapshots, "web", 2)
    == "mount 2 at /b in namespace web is covered by mount 3 at /b/c"
  expect reach_of(snapshots, "web", 3) == "web:3"
}

test "a refusal explains every copy that's in the way, in any namespace" {
  snapshots = snapshots_of(
    host: "1 - /data 1 - idle",
    web: "1 - /data 2 1 busy\n2 1 /data - - idle\n3 1 /data/x - - busy",
    job: "1 - /in - 2 busy",
  )

  expect reach_of(snapshots, "host", 1) == """
    mount 1 at /data in namespace web is busy, and covered by mount 2 at /data, mount 3 at /data/x
    mount 1 at /in in namespace job is busy
    """
}

test "a busy parent or master doesn't stand in a slave's way" {
  snapshots = snapshots_of(web: "1 - / 1 - busy\n2 1 /a - 1 idle")
  expect reach_of(snapshots, "web", 2) == "web:2"
}

test "a child covers only the parent in its own namespace" {
  snapshots = snapshots_of(host: "1 - /a - - idle", web: "2 1 /a/b - - idle")
  expect reach_of(snapshots, "host", 1) == "host:1"
}

test "a child covers its parent even if it's a copy too" {
  snapshots = snapshots_of(web: "1 - /a 1 - idle\n2 1 /a/b 1 - idle")
  expect reach_of(snapshots, "web", 2)
    == "mount 1 at /a in namespace web is covered by mount 2 at /a/b"
}

test "a refusal's text leaves out no child, however many there are" {
  ids = List.filled_by(each(4, 2000), at => at + 2)
  children = ids.map(id => "{id} 1 /a/{id} - - idle").join("\n")
  labels = ids.map(id => "mount {id} at /a/{id}").join(", ")
  expect reach_of(snapshots_of(web: "1 - /a - - idle\n{children}"), "web", 1)
    == "mount 1 at /a in namespace web is covered by {labels}"
}

test "a very long mount point is shortened, but doesn't push the reason out of a refusal" {
  path = "/a".repeat(2000)
  expect reach_of(snapshots_of(web: "1 - {path} - - busy"), "web", 1)
    == "mount 1 at \"{path[..1000]}...\" in namespace web is busy"
}
