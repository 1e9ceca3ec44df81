// Plans in which a mount's path leads to another mount, since a sibling was mounted over it.

import ../snapshot { parse_snapshot }
import ../unmount { Refusal, Snapshots }

const host = """
  20 -  /         - - idle
  25 20 /srv/data - - idle
  22 20 /srv      - - idle
  23 22 /srv/data - - idle
  """

fn snapshots_of(lines: Str) -> Snapshots { Snapshots.of(parse_snapshot("host", lines)) }

// The ids that the steps unmount, or else the refusal.
fn answer_for(lines: Str, ids: [u64]) -> Text {
  plan = snapshots_of(lines).plan(ids.map(id => ("host", id))) catch Refusal(refusal) {
    return "{refusal}"
  }

  plan.steps.map(step => "{step.mount.id}").join(", ")
}

test "a buried mount waits for the one that buries it" {
  expect answer_for(host, [20]) == "23, 22, 25, 20"
}

test "a mount point that only begins with another's isn't buried" {
  lines = host.replace("20 /srv ", "20 /srv/d ").replace("22 /srv/data", "22 /srv/d/x")
  expect answer_for(lines, [20]) == "25, 23, 22, 20"
}

test "a buried mount is refused if the one that buries it stays, though its reach isn't" {
  lines = host.replace("22 /srv/data - - idle", "22 /srv/data - - busy")
  expect answer_for(lines, [25])
    == "mount 25 at /srv/data in namespace host is buried by mount 22 at /srv"
  expect answer_for(lines, [20]) == "mount 23 at /srv/data in namespace host is busy"
  expect snapshots_of(lines).reach("host", 25).map(mount => mount.id) == [25]
}

test "a buried mount's children are buried too" {
  lines = "{host}\n26 25 /srv/data/x - - idle\n19 22 /srv - - idle"
  expect answer_for(lines, [20]) == "19, 23, 22, 26, 25, 20"
  expect answer_for(lines, [25]).lines() == [
    "mount 25 at /srv/data in namespace host is covered by mount 26 at /srv/data/x, "
      + "and buried by mount 22 at /srv",
    "mount 26 at /srv/data/x in namespace host is buried by mount 22 at /srv",
  ]
}

test "a buried mount can go as another step's copy" {
  mounts = parse_snapshot("host", host.replace("20 /srv/data - -", "20 /srv/data - 7"))
  snapshots = Snapshots.of(mounts + parse_snapshot("web", "41 - /data 7 - idle"))
  expect "{snapshots.plan([("host", 25), ("web", 41)])}" == """
    unmount mount 41 at /data in namespace web
      also mount 25 at /srv/data in namespace host
    """
}
