// Snapshots that are made from mounts, with no folder.

import system
import ../snapshot { BadLine, parse_snapshot }
import ../unmount { Snapshots }
import ./helpers { snapshots_of }

test "an id names a different mount in each namespace" {
  snapshots = snapshots_of(host: "1 - /a - - idle", web: "1 - /b - - idle")
  expect snapshots.get("host", 1) is some(mount) and mount.mount_point == "/a"
  expect snapshots.get("web", 1) is some(other) and other.mount_point == "/b"
  expect snapshots.get("web", 2) is none and snapshots.get("db", 1) is none
}

test "an empty list of mounts is accepted" { expect Snapshots.of([]).get("host", 1) is none }

test "namespaces are listed once each, by their own bytes" {
  stray = system.decode_file_name([0x80])
  names: List<Text> = ["web", "é", "", stray, "Z", "web", ".job", "é"]
  mounts = List.filled_by(names.size, at => parse_snapshot(names[at], "{at} - / - - idle")[0])
  expect Snapshots.of(mounts).namespaces() == ["", ".job", "Z", "web", stray, "é"]
  expect Snapshots.of([]).namespaces().is_empty()
}

test "an id can't be used twice in one namespace" {
  expect snapshots_of(web: "1 - / - - idle\n1 - /a - - busy") fails BadLine {
    namespace: "web",
    line_number: 2,
    problem: :duplicate_id,
  }
}

test "parents can't form a loop, and the line that's blamed is part of it" {
  expect snapshots_of(web: "1 2 /c - - idle\n2 3 /a - - idle\n3 2 /b - - idle") fails BadLine {
    namespace: "web",
    line_number: 2 | 3,
    problem: :parent_loop,
  }

  expect snapshots_of(host: "1 2 / - - idle", web: "2 1 / - - idle") succeeds
}

test "a mount can't be a slave of its own group" {
  expect snapshots_of(web: "1 - / 5 5 idle") fails BadLine {
    namespace: "web",
    line_number: 1,
    problem: :master_loop,
  }
}

test "masters can't form a loop across namespaces" {
  expect snapshots_of(
    host: "1 - / 9 1 idle\n2 - / 1 2 idle",
    web: "\n1 - / 2 1 idle",
  ) fails BadLine { line_number: 2, problem: :master_loop, .. }
}
