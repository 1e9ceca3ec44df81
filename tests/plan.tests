// Plans, as a caller sees them.

import system
import ../snapshot { Mount, parse_snapshot }
import ../unmount { MountName, Refusal, Snapshots, UnknownMount }

const host = """
  20 -  /      - - busy
  21 20 /srv   7 - idle
  22 21 /srv/a 8 - idle
  23 21 /srv/b 9 - idle
  """

const web = """
  40 -  /       - - busy
  41 40 /data   - 7 idle
  42 41 /data/a - 8 idle
  43 41 /data/b - 9 idle
  """

fn snapshots_of(host_lines: Str, web_lines: Str) -> Snapshots {
  Snapshots.of(parse_snapshot("host", host_lines) + parse_snapshot("web", web_lines))
}

// Ids below 40 are in host, and the rest are in web.
fn names_of(ids: [u64]) -> List<MountName> {
  ids.map(id => (if id < 40 { "host" } else { "web" }, id))
}

fn ids_of(mounts: [Mount]) -> Text { mounts.map(mount => "{mount.id}").sorted().join(" ") }

// Writes a step that unmounts 23 and also removes 43 as "23 (43)".
fn plan_of(snapshots: Snapshots, ids: [u64]) -> Text {
  snapshots.plan(names_of(ids)).steps
    .map(step => {
      if step.other_copies.is_empty() { return "{step.mount.id}" }
      "{step.mount.id} ({ids_of(step.other_copies)})"
    })
    .join(", ")
}

fn refusal_of(snapshots: Snapshots, ids: [u64]) -> Text? {
  _ = snapshots.plan(names_of(ids)) catch Refusal(refusal) { return "{refusal}" }
  none
}

test "a plan removes children first, whatever the order of the list, and changes nothing" {
  snapshots = snapshots_of(host, web)
  ids: List<u64> = if each(true, false) { [21] } else { [22, 21, 21] }
  expect "{snapshots.plan(names_of(ids))}" == """
    unmount mount 23 at /srv/b in namespace host
      also mount 43 at /data/b in namespace web
    unmount mount 22 at /srv/a in namespace host
      also mount 42 at /data/a in namespace web
    unmount mount 21 at /srv in namespace host
      also mount 41 at /data in namespace web
    """
  expect snapshots.reach("host", 21) fails Refusal(_)
}

test "a plan for a slave leaves its master" {
  expect plan_of(snapshots_of(host, web), [41]) == "43, 42, 41"
}

test "a refusal names the causes, and not the ancestors that wait on them" {
  busy = web.replace("8 idle", "8 busy")
  expect refusal_of(snapshots_of(host, "{busy}\n44 41 /data/tmp - - idle"), [21]) == """
    mount 41 at /data in namespace web is covered by mount 44 at /data/tmp
    mount 42 at /data/a in namespace web is busy
    """
}

test "a mount waits for its copy to be uncovered" {
  expect plan_of(snapshots_of(host, "{web}\n44 41 /data/tmp - - idle"), [44, 21])
    == "23 (43), 22 (42), 44, 21 (41)"
}

test "a lower id goes first if the higher one has a covered copy" {
  stacked = web.replace("42 41 /data/a", "42 43 /data/b/a")
  expect plan_of(snapshots_of(host, stacked), [21]) == "22 (42), 23 (43), 21 (41)"
}

test "a wanted mount that went as a copy gets no step" {
  peers = host.replace("/srv/a 8", "/srv/a 9")
  without_42 = web.replace("42 41 /data/a - 8 idle\n", "")
  expect plan_of(snapshots_of(peers, without_42), [21]) == "23 (22 43), 21 (41)"
}

test "a child that's a copy of its parent has to be wanted, and to go first" {
  snapshots = snapshots_of(host, "{web}\n44 41 /data/again - 7 idle")
  expect refusal_of(snapshots, [21])
    == "mount 41 at /data in namespace web is covered by mount 44 at /data/again"
  expect plan_of(snapshots, [21, 44]) == "23 (43), 22 (42), 44, 21 (41)"
}

test "an empty list has no steps" {
  plan = snapshots_of(host, web).plan([])
  expect plan.steps.is_empty() and "{plan}" == ""
}

test "the first unknown mount is named, before any refusal" {
  expect snapshots_of(host, web).plan([("host", 20), ("web", 99), ("db", 1)]) fails UnknownMount(
    error
  ) and "{error}" == "there is no mount 99 in namespace web"
}

test "mounts that are in each other's way are named with the children that they still have" {
  snapshots = snapshots_of("{host}\n24 22 /srv/a/again 8 - idle", web)
  expect refusal_of(snapshots, [21]) == """
    mount 21 at /srv in namespace host is covered by mount 22 at /srv/a
    mount 22 at /srv/a in namespace host is covered by mount 24 at /srv/a/again
    mount 41 at /data in namespace web is covered by mount 42 at /data/a
    """
}

test "a busy mount is named once, with just its children that aren't affected" {
  busy = web.replace("7 idle", "7 busy")
  expect refusal_of(snapshots_of(host, busy), [21]) == "mount 41 at /data in namespace web is busy"
  expect refusal_of(snapshots_of(host, "{busy}\n44 41 /data/tmp - - idle"), [21])
    == "mount 41 at /data in namespace web is busy, and covered by mount 44 at /data/tmp"
}

test "namespaces go in byte order, and ids from the highest number" {
  namespaces: List<Text> = ["", "10", "9", "Z", "a", "a b", "ab", "é", "\u{ffff}", "\u{10000}"]
  ids: List<u64> = [u64.max_value(), 10, 9, 0]
  lines = ids.map(id => "{id} - /m - - idle").join("\n")
  snapshots = Snapshots.of(namespaces.reversed().flat_map(name => parse_snapshot(name, lines)))
  names = namespaces.flat_map(namespace => ids.map(id => (copy namespace, id)))
  expect snapshots.plan(names.reversed()).steps.map(step => (step.mount.namespace, step.mount.id))
    == names
}

test "a step's text has a line for each copy, however many there are and whatever their names" {
  ids = List.filled_by(each(2, 2000), at => at + 41)
  snapshots = snapshots_of("1 - /a 1 - idle", ids.map(id => "{id} - /b\\012 - 1 idle").join("\n"))
  also = ids.map(id => "\n  also mount {id} at \"/b\\x0a\" in namespace web").join("")
  expect "{snapshots.plan([("host", 1)])}" == "unmount mount 1 at /a in namespace host{also}"
}

// This list is too long for the demo's command line, so test/large_plans.sh can't try it.
test "a list may name every mount in a stack of 100,000" {
  set_time_limit(120s)
  ids = List.filled_by(100_000, at => u64(at + 40))
  lines = ids.map(id => "{id} {id - 1} /m - - idle").join("\n")
  plan = snapshots_of(host, lines).plan(names_of(ids))
  expect plan.steps.map(step => step.mount.id) == ids.reversed()
}

test "a file name that isn't UTF-8 is ordered by its own bytes" {
  stray = system.decode_file_name([0x80])
  line = "1 - /m - - idle"
  snapshots = Snapshots.of(parse_snapshot("é", line) + parse_snapshot(stray, line))
  expect snapshots.plan([("é", 1), (stray, 1)]).steps.map(step => step.mount.namespace)
    == [stray, "é"]
}
