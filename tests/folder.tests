import grants
import io
import system { FakeDisk }
import ../snapshot { BadLine, NoMounts }
import ../unmount { Refusal, Snapshots, UnknownMount }

fn disk_with_snapshots() -> FakeDisk {
  var disk = FakeDisk.new()
  disk.write_file("host", "1 - / - - busy\n2 1 /data 7 - idle\n")
  disk.write_file("web", "1 - / - - busy\n5 1 /srv - 7 idle\n")
  disk
}

with Fs, Disk, FileInfo, FileControl = disk_with_snapshots()

fn load() -> Snapshots { Snapshots.load(grants.fake_folder().readable) }

test "each file is a namespace" {
  expect load().reach("host", 2).map(mount => "{mount}")
    == ["mount 2 at /data in namespace host", "mount 5 at /srv in namespace web"]
}

test "a file is a snapshot whatever else its name is" {
  name =
    each("mnt:[4026531840]", "~job", "job.", "#job#", "job.bak", "README.md", "my job", "-", "é")
  Fs.write_file(name, "3 - /in - 7 busy")
  expect load().reach("host", 2) fails Refusal(refusal)
    and refusal.blockers is [blocker]
    and blocker.mount.namespace == name
}

test "a granted name that the folder doesn't list isn't a namespace" {
  snapshots = Snapshots.load(grants.readable_files(".", ["host", "wbe"], 1000))
  expect snapshots.namespaces() == ["host"] and snapshots.passed_over.is_empty()
}

test "an empty folder has no mounts" {
  Fs.files.clear()
  expect load().reach("host", 2) fails UnknownMount(_)
}

test "a bad line is named by its file" {
  Fs.write_file("job", "1 - / - - idle\n2 1 /in - 7 bu")
  expect load() fails BadLine { namespace: "job", line_number: 2, problem: :bad_state }
}

test "a file with no mounts fails the load, wherever it's listed" {
  name = each("a job", "job", "web", "zoo")
  Fs.write_file(name, each("", "# id parent\n   \n\n"))
  expect load() fails NoMounts(error) and error.namespace == name
}

// Leaves the folder with `host`, whose mount 21 is in group 7, and a `web` with these contents.
fn load_with_web(contents: [u8]) -> Snapshots {
  Fs.write_file("host", "20 - / - - busy\n21 20 /srv/data 7 - idle\n")
  Fs.write_file("web", contents)
  load()
}

test "one mount is enough for a snapshot" {
  expect load_with_web("40 - / - - busy").reach("host", 21).map(mount => "{mount}")
    == ["mount 21 at /srv/data in namespace host"]
}

test "a file whose only mount is on a bad line is refused for that line" {
  expect load_with_web("# header\n41 40 /data - 7 Busy") fails BadLine {
    namespace: "web",
    line_number: 2,
    problem: :bad_state,
  }
}

test "a file that begins with a byte order mark is refused for it, even if that's all it has" {
  contents = concat([[0xef, 0xbb, 0xbf], each("# header\n40 - / - - busy", "")])
  expect load_with_web(contents) fails BadLine {
    namespace: "web",
    line_number: 1,
    problem: :byte_order_mark,
  }
}

test "a file whose lines end in a lone CR is refused for that" {
  contents = each("40 - / - - busy\r41 40 /data - 7 busy\r", "# a b c d\r e")
  expect load_with_web(contents) fails BadLine {
    namespace: "web",
    line_number: 1,
    problem: :carriage_return,
  }
}

test "a CR in a mount point is neither refused nor blamed for another problem" {
  copies = load_with_web("41 - /data\r/db - 7 idle").reach("host", 21)
  expect copies.map(mount => "{mount.namespace}:{mount.id}") == ["host:21", "web:41"]
  expect load_with_web("41 - /data\r/db - 7 Idle") fails BadLine {
    namespace: "web",
    line_number: 1,
    problem: :bad_state,
  }
}

test "the CR of a CR LF isn't blamed for a missing field" {
  expect load_with_web("41 40 /data - 7\r\n") fails BadLine {
    namespace: "web",
    line_number: 1,
    problem: :wrong_field_count,
  }
}

test "a subfolder isn't skipped" {
  Fs.write_file("more/job", "3 - /in - 7 busy")
  expect load() fails io.Error { path: "more", reason: :is_folder, .. }
}

test "a file that can't be read isn't skipped" {
  Fs.denied.push("web")
  expect load() fails io.Error { path: "web", reason: :denied, .. }
}

test "a failing disk never gives a smaller reach" {
  simulate(() => {
    snapshots = load() catch io.Error(_) { return }
    expect snapshots.reach("host", 2).size == 2
  })
}

test "two files that show the same namespace count as two" {
  Fs.files.clear()
  for name in ["host", "host.bak"] { Fs.write_file(name, "21 - /srv 7 - idle") }
  expect load().namespaces() == ["host", "host.bak"]
  expect "{load().plan([("host", 21), ("host.bak", 21)])}" == """
    unmount mount 21 at /srv in namespace host
      also mount 21 at /srv in namespace host.bak
    """
}
