// Plans in which a mount's path leads to another mount, since a sibling was mounted over it.

import ../snapshot { parse_snapshot }
import ../unmount { Refusal, Snapshots }

const host = """
  20 -  /         - - idle
  25 20 /srv/data - - idle
  22 20 /srv      - - idle
  23 22 /srv/data - - idle
  """

fn snapshots_of(lines: Str) -> Snapshots { Snapshots.of(parse_snapshot("host", lines)) }

// The ids that the steps unmount, or else the refusal.
fn answer_for(lines: Str, ids: [u64]) -> Text {
  plan = snapshots_of(lines).plan(ids.map(id => ("host", id))) catch Refusal(refusal) {
    return "{refusal}"
  }

  plan.steps.map(step => "{step.mount.id}").join(", ")
}

test "a buried mount waits for the one that buries it" {
  expect answer_for(host, [20]) == "23, 22, 25, 20"
}

test "a mount point that only begins with another's isn't buried" {
  lines = host.replace("20 /srv ", "20 /srv/d ").replace("22 /srv/data", "22 /srv/d/x")
  expect answer_for(lines, [20]) == "25, 23, 22, 20"
}

test "a buried mount is refused if the one that buries it stays, though its reach isn't" {
  lines = host.replace("22 /srv/data - - idle", "22 /srv/data - - busy")
  expect answer_for(lines, [25])
    == "mount 25 at /srv/data in namespace host is buried by mount 22 at /srv"
  expect answer_for(lines, [20]) == "mount 23 at /srv/data in namespace host is busy"
  expect snapshots_of(lines).reach("host", 25).map(mount => mount.id) == [25]
}

test "a buried mount's children are buried too" {
  lines = "{host}\n26 25 /srv/data/x - - idle\n19 22 /srv - - idle"
  expect answer_for(lines, [20]) == "19, 23, 22, 26, 25, 20"
  expect answer_for(lines, [25]).lines() == [
    "mount 25 at /srv/data in namespace host is covered by mount 26 at /srv/data/x, "
      + "and buried by mount 22 at /srv",
    "mount 26 at /srv/data/x in namespace host is buried by mount 22 at /srv",
  ]
}

test "a buried mount can go as another step's copy" {
  mounts = parse_snapshot("host", host.replace("20 /srv/data - -", "20 /srv/data - 7"))
  snapshots = Snapshots.of(mounts + parse_snapshot("web", "41 - /data 7 - idle"))
  expect "{snapshots.plan([("host", 25), ("web", 41)])}" == """
    unmount mount 41 at /data in namespace web
      also mount 25 at /srv/data in namespace host
    """
}

test "a caller can tell buried from covered" {
  snapshots = snapshots_of("{host}\n26 25 /srv/data/x - - idle")
  expect snapshots.plan([("host", 25)]) fails Refusal(refusal)
    and refusal.blockers is [parent, child]
    and parent.covered_by.map(mount => mount.id) == [26]
    and parent.buried_by?.id == 22
    and child.covered_by.is_empty()
    and child.buried_by?.id == 22
}

test "a parent that no snapshot shows still makes siblings, but a dash doesn't" {
  expect answer_for("1 9 /a - - idle\n2 9 /a/b - - idle", [1, 2]) == "1, 2"
  expect answer_for("1 - /a - - idle\n2 - /a/b - - idle", [1, 2]) == "2, 1"
}

test "mount points are compared byte for byte, once their escapes are undone" {
  (upper, lower, order) = each(
    ("/a", "/a", "2, 1"),
    ("/", "/a", "2, 1"),
    ("/a/", "/a/b", "2, 1"),
    ("/A", "/a/b", "2, 1"),
    ("/\\376", "/\\377/b", "2, 1"),
    ("/", "//a", "1, 2"),
    ("/a", "/a/", "1, 2"),
    ("/a", "/a/../b", "1, 2"),
    ("/\\141", "/a\\057b", "1, 2"),
  )

  expect answer_for("1 9 {upper} - - idle\n2 9 {lower} - - idle", [1, 2]) == order
}

test "a mount stays buried until the last that buries it has gone" {
  lines =
    "1 9 /a - - idle\n2 9 /a - - idle\n3 9 /a/b - 7 idle\n4 9 /a/b/c - - idle\n5 - /x 7 - idle"
  expect answer_for(lines, [1, 2, 4, 5]) == "5, 2, 1, 4"
  expect answer_for(lines, [2, 4, 5])
    == "mount 4 at /a/b/c in namespace host is buried by mount 1 at /a"
}

test "a refusal doesn't call a mount buried if it isn't wanted, or if it went as a copy" {
  lines = """
    1 9 /a     - - busy
    2 9 /a/b   - 7 idle
    3 - /x     7 - idle
    4 9 /a/c   8 - idle
    5 9 /a/d   8 - idle
    """
  expect answer_for(lines, [2, 3, 4])
    == "mount 4 at /a/c in namespace host is buried by mount 1 at /a"
}

test "a mount at / doesn't bury its sibling, and nor does one with the same mount point" {
  lines = "20 - / - - idle\n25 20 /srv - - idle\n22 20 {each("/", "/srv")} - - idle"
  expect answer_for(lines, [20]) == "25, 22, 20"
  expect answer_for(lines, [25]) == "25"
}

test "a mount that's buried by its own peer only goes as that one's copy" {
  lines = "20 - / - - busy\n22 20 /srv 7 - idle\n25 20 /srv/data 7 - idle"
  expect snapshots_of(lines).reach("host", 25).map(mount => mount.id) == [25, 22]
  expect answer_for(lines, [25])
    == "mount 25 at /srv/data in namespace host is buried by mount 22 at /srv"
  expect snapshots_of(lines).plan([("host", 25), ("host", 22)]).steps is [step]
    and step.mount.id == 22
    and step.other_copies.map(mount => mount.id) == [25]
}

test "a plan goes back to an earlier namespace for a mount that a later step digs out" {
  mounts = parse_snapshot("host", "20 - / - - busy\n22 20 /srv - 7 idle\n25 20 /srv/data - - idle")
  snapshots = Snapshots.of(mounts + parse_snapshot("web", "41 - /data 7 - idle"))
  expect "{snapshots.plan([("host", 25), ("web", 41)])}" == """
    unmount mount 41 at /data in namespace web
      also mount 22 at /srv in namespace host
    unmount mount 25 at /srv/data in namespace host
    """
}
