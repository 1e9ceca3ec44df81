// Plans, and their refusals.

import system
import ../snapshot { Mount, parse_snapshot }
import ../unmount { MountName, Refusal, Snapshots, UnknownMount }
import ./helpers { snapshots_of }

const host = """
  20 -  /      - - busy
  21 20 /srv   7 - idle
  22 21 /srv/a 8 - idle
  23 21 /srv/b 9 - idle
  """

const web = """
  40 -  /       - - busy
  41 40 /data   - 7 idle
  42 41 /data/a - 8 idle
  43 41 /data/b - 9 idle
  """

// Ids below 40 are in host, and the rest are in web.
fn names_of(ids: [u64]) -> List<MountName> {
  ids.map(id => (if id < 40 { "host" } else { "web" }, id))
}

fn ids_of(mounts: [Mount]) -> Text { mounts.map(mount => "{mount.id}").sorted().join(" ") }

// The steps, or else the refusal. One that unmounts 23 and also removes 43 is written "23 (43)".
fn plan_of(snapshots: Snapshots, ids: [u64]) -> Text {
  plan = snapshots.plan(names_of(ids)) catch Refusal(refusal) { return "{refusal}" }
  plan.steps
    .map(step => {
      if step.other_copies.is_empty() { return "{step.mount.id}" }
      "{step.mount.id} ({ids_of(step.other_copies)})"
    })
    .join(", ")
}

test "a plan removes children first, whatever the order of the list, and changes nothing" {
  snapshots = snapshots_of(host, web)
  ids: List<u64> = if each(true, false) { [21] } else { [22, 21, 21] }
  expect "{snapshots.plan(names_of(ids))}" == """
    unmount mount 23 at /srv/b in namespace host
      also mount 43 at /data/b in namespace web
    unmount mount 22 at /srv/a in namespace host
      also mount 42 at /data/a in namespace web
    unmount mount 21 at /srv in namespace host
      also mount 41 at /data in namespace web
    """
  expect snapshots.reach("host", 21) fails Refusal(_)
}

test "a plan for a slave leaves its master" {
  expect plan_of(snapshots_of(host, web), [41]) == "43, 42, 41"
}

test "a refusal names the causes, and not the ancestors that wait on them" {
  busy = web.replace("8 idle", "8 busy")
  expect plan_of(snapshots_of(host, "{busy}\n44 41 /data/tmp - - idle"), [21]) == """
    mount 41 at /data in namespace web is covered by mount 44 at /data/tmp
    mount 42 at /data/a in namespace web is busy
    """
}

test "a mount waits for its copy to be uncovered" {
  expect plan_of(snapshots_of(host, "{web}\n44 41 /data/tmp - - idle"), [44, 21])
    == "23 (43), 22 (42), 44, 21 (41)"
}

test "a lower id goes first if the higher one has a covered copy" {
  stacked = web.replace("42 41 /data/a", "42 43 /data/b/a")
  expect plan_of(snapshots_of(host, stacked), [21]) == "22 (42), 23 (43), 21 (41)"
}

test "a wanted mount that went as a copy gets no step" {
  peers = host.replace("/srv/a 8", "/srv/a 9")
  without_42 = web.replace("42 41 /data/a - 8 idle\n", "")
  expect plan_of(snapshots_of(peers, without_42), [21]) == "23 (22 43), 21 (41)"
}

test "a child that's a copy of its parent has to be wanted, and to go first" {
  snapshots = snapshots_of(host, "{web}\n44 41 /data/again - 7 idle")
  expect plan_of(snapshots, [21])
    == "mount 41 at /data in namespace web is covered by mount 44 at /data/again"
  expect plan_of(snapshots, [21, 44]) == "23 (43), 22 (42), 44, 21 (41)"
}

test "an empty list has no steps" {
  plan = snapshots_of(host, web).plan([])
  expect plan.steps.is_empty() and "{plan}" == ""
}

test "the first unknown mount is named, before any refusal" {
  expect snapshots_of(host, web).plan([("host", 20), ("web", 99), ("db", 1)]) fails UnknownMount(
    error
  ) and "{error}" == "there is no mount 99 in namespace web"
}

test "mounts that are in each other's way are named with the children that they still have" {
  snapshots = snapshots_of("{host}\n24 22 /srv/a/again 8 - idle", web)
  expect plan_of(snapshots, [21]) == """
    mount 21 at /srv in namespace host is covered by mount 22 at /srv/a
    mount 22 at /srv/a in namespace host is covered by mount 24 at /srv/a/again
    mount 41 at /data in namespace web is covered by mount 42 at /data/a
    """
}

test "a busy mount is named once, with just its children that aren't affected" {
  busy = web.replace("7 idle", "7 busy")
  expect plan_of(snapshots_of(host, busy), [21]) == "mount 41 at /data in namespace web is busy"
  expect plan_of(snapshots_of(host, "{busy}\n44 41 /data/tmp - - idle"), [21])
    == "mount 41 at /data in namespace web is busy, and covered by mount 44 at /data/tmp"
}

test "namespaces go in byte order, and ids from the highest number" {
  namespaces: List<Text> = ["", "10", "9", "Z", "a", "a b", "ab", "é", "\u{ffff}", "\u{10000}"]
  ids: List<u64> = [u64.max_value(), 10, 9, 0]
  lines = ids.map(id => "{id} - /m - - idle").join("\n")
  snapshots = Snapshots.of(namespaces.reversed().flat_map(name => parse_snapshot(name, lines)))
  names = namespaces.flat_map(namespace => ids.map(id => (copy namespace, id)))
  expect snapshots.plan(names.reversed()).steps.map(step => (step.mount.namespace, step.mount.id))
    == names
}

test "a step's text has a line for each copy, however many there are and whatever their names" {
  ids = List.filled_by(each(2, 2000), at => at + 41)
  snapshots = snapshots_of("1 - /a 1 - idle", ids.map(id => "{id} - /b\\012 - 1 idle").join("\n"))
  also = ids.map(id => "\n  also mount {id} at \"/b\\x0a\" in namespace web").join("")
  expect "{snapshots.plan([("host", 1)])}" == "unmount mount 1 at /a in namespace host{also}"
}

// This list is too long for the demo's command line, so test/large_plans.sh can't try it.
test "a list may name every mount in a stack of 100,000" {
  set_time_limit(120s)
  ids = List.filled_by(100_000, at => u64(at + 40))
  lines = ids.map(id => "{id} {id - 1} /m - - idle").join("\n")
  plan = snapshots_of(host, lines).plan(names_of(ids))
  expect plan.steps.map(step => step.mount.id) == ids.reversed()
}

test "a file name that isn't UTF-8 is ordered by its own bytes" {
  stray = system.decode_file_name([0x80])
  line = "1 - /m - - idle"
  snapshots = Snapshots.of(parse_snapshot("é", line) + parse_snapshot(stray, line))
  expect snapshots.plan([("é", 1), (stray, 1)]).steps.map(step => step.mount.namespace)
    == [stray, "é"]
}

// The rest are about burying. Here 22 was mounted over 25, whose path now leads to 23.
const overlaid = """
  20 -  /         - - idle
  25 20 /srv/data - - idle
  22 20 /srv      - - idle
  23 22 /srv/data - - idle
  """

test "a buried mount waits for the one that buries it" {
  expect plan_of(snapshots_of(overlaid), [20]) == "23, 22, 25, 20"
}

test "a mount point that only begins with another's isn't buried" {
  lines = overlaid.replace("20 /srv ", "20 /srv/d ").replace("22 /srv/data", "22 /srv/d/x")
  expect plan_of(snapshots_of(lines), [20]) == "25, 23, 22, 20"
}

test "a buried mount is refused if the one that buries it stays, though its reach isn't" {
  lines = overlaid.replace("22 /srv/data - - idle", "22 /srv/data - - busy")
  expect plan_of(snapshots_of(lines), [25])
    == "mount 25 at /srv/data in namespace host is buried by mount 22 at /srv"
  expect plan_of(snapshots_of(lines), [20]) == "mount 23 at /srv/data in namespace host is busy"
  expect snapshots_of(lines).reach("host", 25).map(mount => mount.id) == [25]
}

test "a buried mount's children are buried too" {
  lines = "{overlaid}\n26 25 /srv/data/x - - idle\n19 22 /srv - - idle"
  expect plan_of(snapshots_of(lines), [20]) == "19, 23, 22, 26, 25, 20"
  expect plan_of(snapshots_of(lines), [25]).lines() == [
    "mount 25 at /srv/data in namespace host is covered by mount 26 at /srv/data/x, "
      + "and buried by mount 22 at /srv",
    "mount 26 at /srv/data/x in namespace host is buried by mount 22 at /srv",
  ]
}

test "a buried mount can go as another step's copy" {
  lines = overlaid.replace("20 /srv/data - -", "20 /srv/data - 7")
  snapshots = snapshots_of(lines, web: "41 - /data 7 - idle")
  expect "{snapshots.plan([("host", 25), ("web", 41)])}" == """
    unmount mount 41 at /data in namespace web
      also mount 25 at /srv/data in namespace host
    """
}

test "a caller can tell buried from covered" {
  snapshots = snapshots_of("{overlaid}\n26 25 /srv/data/x - - idle")
  expect snapshots.plan([("host", 25)]) fails Refusal(refusal)
    and refusal.blockers is [parent, child]
    and parent.covered_by.map(mount => mount.id) == [26]
    and parent.buried_by?.id == 22
    and child.covered_by.is_empty()
    and child.buried_by?.id == 22
}

test "a parent that no snapshot shows still makes siblings, but a dash doesn't" {
  expect plan_of(snapshots_of("1 9 /a - - idle\n2 9 /a/b - - idle"), [1, 2]) == "1, 2"
  expect plan_of(snapshots_of("1 - /a - - idle\n2 - /a/b - - idle"), [1, 2]) == "2, 1"
}

test "mount points are compared byte for byte, once their escapes are undone" {
  (upper, lower, order) = each(
    ("/a", "/a", "2, 1"),
    ("/", "/a", "2, 1"),
    ("/a/", "/a/b", "2, 1"),
    ("/A", "/a/b", "2, 1"),
    ("/\\376", "/\\377/b", "2, 1"),
    ("/", "//a", "1, 2"),
    ("/a", "/a/", "1, 2"),
    ("/a", "/a/../b", "1, 2"),
    ("/\\141", "/a\\057b", "1, 2"),
  )

  expect plan_of(snapshots_of("1 9 {upper} - - idle\n2 9 {lower} - - idle"), [1, 2]) == order
}

test "a mount stays buried until the last that buries it has gone" {
  lines =
    "1 9 /a - - idle\n2 9 /a - - idle\n3 9 /a/b - 7 idle\n4 9 /a/b/c - - idle\n5 - /x 7 - idle"
  expect plan_of(snapshots_of(lines), [1, 2, 4, 5]) == "5 (3), 2, 1, 4"
  expect plan_of(snapshots_of(lines), [2, 4, 5])
    == "mount 4 at /a/b/c in namespace host is buried by mount 1 at /a"
}

test "a refusal doesn't call a mount buried if it isn't wanted, or if it went as a copy" {
  lines = """
    1 9 /a     - - busy
    2 9 /a/b   - 7 idle
    3 - /x     7 - idle
    4 9 /a/c   8 - idle
    5 9 /a/d   8 - idle
    """
  expect plan_of(snapshots_of(lines), [2, 3, 4])
    == "mount 4 at /a/c in namespace host is buried by mount 1 at /a"
}

test "a mount at / doesn't bury its sibling, and nor does one with the same mount point" {
  lines = "20 - / - - idle\n25 20 /srv - - idle\n22 20 {each("/", "/srv")} - - idle"
  expect plan_of(snapshots_of(lines), [20]) == "25, 22, 20"
  expect plan_of(snapshots_of(lines), [25]) == "25"
}

test "a mount that's buried by its own peer only goes as that one's copy" {
  lines = "20 - / - - busy\n22 20 /srv 7 - idle\n25 20 /srv/data 7 - idle"
  expect snapshots_of(lines).reach("host", 25).map(mount => mount.id) == [25, 22]
  expect plan_of(snapshots_of(lines), [25])
    == "mount 25 at /srv/data in namespace host is buried by mount 22 at /srv"
  expect plan_of(snapshots_of(lines), [25, 22]) == "22 (25)"
}

test "a plan goes back to an earlier namespace for a mount that a later step digs out" {
  lines = "20 - / - - busy\n22 20 /srv - 7 idle\n25 20 /srv/data - - idle"
  snapshots = snapshots_of(lines, web: "41 - /data 7 - idle")
  expect "{snapshots.plan([("host", 25), ("web", 41)])}" == """
    unmount mount 41 at /data in namespace web
      also mount 22 at /srv in namespace host
    unmount mount 25 at /srv/data in namespace host
    """
}
