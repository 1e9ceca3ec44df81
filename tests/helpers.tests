// Helpers that more than one file of tests uses.

import ../snapshot { Mount, parse_snapshot }
import ../unmount { Snapshots }

// Takes the lines of each namespace that has a snapshot.
pub fn snapshots_of(
  host: Str? = none,
  web: Str? = none,
  pod: Str? = none,
  job: Str? = none,
) -> Snapshots {
  var mounts = List<Mount>()
  for (namespace, lines) in [("host", host), ("web", web), ("pod", pod), ("job", job)] {
    mounts.append(parse_snapshot(namespace, lines else continue))
  }

  Snapshots.of(mounts)
}

pub fn name_of(mount: Mount) -> Text { "{mount.namespace}:{mount.id}" }

// Writes a line's parent or group.
pub fn dash_or(number: u64?) -> Text {
  if number is some(n) { "{n}" } else { "-" }
}

// Group 1 is the master of group 2, which is the master of group 3. Group 4 is unrelated.
pub fn three_levels() -> Snapshots {
  snapshots_of(
    host: "1 - /data 1 - idle\n2 - /private - - idle\n3 - /other 4 - idle",
    web: "1 - /data 1 - idle\n2 - /plain-slave - 1 idle\n3 - /other 4 - idle",
    pod: "1 - /shared-slave 2 1 idle\n2 - /its-peer 2 - idle",
    job: "1 - /nested 3 2 idle\n2 - /leaf - 3 idle",
  )
}
