// Loading snapshots from a folder.

import file_details
import grants
import io
import system { FakeDisk }
import ../snapshot { BadLine, NoMounts, parse_snapshot }
import ../unmount { NoOriginal, Refusal, Snapshots, UnknownMount }
import ./helpers { name_of }

const host = "20 - / - - busy\n21 20 /srv 7 - idle\n"
const web = "40 - / - - busy\n41 40 /data - 7 idle\n"
const busy_web = "40 - / - - busy\n41 40 /data - 7 busy\n"
const usual_reach = "mount 21 at /srv in namespace host, mount 41 at /data in namespace web"

fn disk_with_snapshots() -> FakeDisk {
  var disk = FakeDisk.new()
  disk.write_file("host", host)
  disk.write_file("web", web)
  disk
}

with Fs, Disk, FileInfo, FileControl = disk_with_snapshots()

fn load() -> Snapshots { Snapshots.load(grants.fake_folder().readable) }

fn reach_of_21() -> Text { load().reach("host", 21).map(mount => "{mount}").join(", ") }

fn load_with_web(contents: [u8]) -> Snapshots {
  Fs.write_file("web", contents)
  load()
}

test "each file is a namespace" { expect reach_of_21() == usual_reach }

test "a file is a snapshot whatever else its name is" {
  name =
    each("mnt:[4026531840]", "~job", "job.", "#job#", "job.bak", "README.md", "my job", "-", "é")
  Fs.write_file(name, "3 - /in - 7 busy")
  expect load().reach("host", 21) fails Refusal(refusal)
    and refusal.blockers is [blocker]
    and blocker.mount.namespace == name
}

test "a granted name that the folder doesn't list isn't a namespace" {
  snapshots = Snapshots.load(grants.readable_files(".", ["host", "wbe"], 1000))
  expect snapshots.namespaces() == ["host"] and snapshots.passed_over.is_empty()
}

test "an empty folder has no mounts" {
  Fs.files.clear()
  expect load().reach("host", 21) fails UnknownMount(_)
}

test "a bad line is named by its file" {
  Fs.write_file("job", "1 - / - - idle\n2 1 /in - 7 bu")
  expect load() fails BadLine { namespace: "job", line_number: 2, problem: :bad_state }
}

test "a file with no mounts fails the load, wherever it's listed" {
  name = each("a job", "job", "web", "zoo")
  Fs.write_file(name, each("", "# id parent\n   \n\n"))
  expect load() fails NoMounts(error) and error.namespace == name
}

test "one mount is enough for a snapshot" {
  expect load_with_web("40 - / - - busy").reach("host", 21).map(mount => "{mount}")
    == ["mount 21 at /srv in namespace host"]
}

test "a file whose only mount is on a bad line is refused for that line" {
  expect load_with_web("# header\n41 40 /data - 7 Busy") fails BadLine {
    namespace: "web",
    line_number: 2,
    problem: :bad_state,
  }
}

test "a file that begins with a byte order mark is refused for it, even if that's all it has" {
  contents = concat([[0xef, 0xbb, 0xbf], each("# header\n40 - / - - busy", "")])
  expect load_with_web(contents) fails BadLine {
    namespace: "web",
    line_number: 1,
    problem: :byte_order_mark,
  }
}

test "a file whose lines end in a lone CR is refused for that" {
  contents = each("40 - / - - busy\r41 40 /data - 7 busy\r", "# a b c d\r e")
  expect load_with_web(contents) fails BadLine {
    namespace: "web",
    line_number: 1,
    problem: :carriage_return,
  }
}

test "a CR in a mount point is neither refused nor blamed for another problem" {
  copies = load_with_web("41 - /data\r/db - 7 idle").reach("host", 21)
  expect copies.map(name_of) == ["host:21", "web:41"]
  expect load_with_web("41 - /data\r/db - 7 Idle") fails BadLine {
    namespace: "web",
    line_number: 1,
    problem: :bad_state,
  }
}

test "the CR of a CR LF isn't blamed for a missing field" {
  expect load_with_web("41 40 /data - 7\r\n") fails BadLine {
    namespace: "web",
    line_number: 1,
    problem: :wrong_field_count,
  }
}

test "a subfolder isn't skipped" {
  Fs.write_file("more/job", "3 - /in - 7 busy")
  expect load() fails io.Error { path: "more", reason: :is_folder, .. }
}

test "a file that can't be read isn't skipped" {
  Fs.denied.push("web")
  expect load() fails io.Error { path: "web", reason: :denied, .. }
}

test "a failing disk never gives a smaller reach" {
  simulate(() => {
    snapshots = load() catch io.Error(_) { return }
    expect snapshots.reach("host", 21).size == 2
  })
}

test "two files that show the same namespace count as two" {
  Fs.files.clear()
  for name in ["host", "host.bak"] { Fs.write_file(name, "21 - /srv 7 - idle") }
  expect load().namespaces() == ["host", "host.bak"]
  expect "{load().plan([("host", 21), ("host.bak", 21)])}" == """
    unmount mount 21 at /srv in namespace host
      also mount 21 at /srv in namespace host.bak
    """
}

// The rest are about backups and hidden entries, which a load passes over.

test "a backup or a hidden file isn't a namespace" {
  name = each("web~", ".web", ".web~", "job~", "..job", "é~")
  for original in ["job", "é"] { Fs.write_file(original, "1 - / - - idle") }
  Fs.write_file(name, busy_web)
  expect reach_of_21() == usual_reach
  expect load().reach(name, 41) fails UnknownMount(error)
    and error.namespace == name
    and error.id == 41
  expect load().plan([(name, 41)]) fails UnknownMount(_)
}

test "a backup adds no copy to a plan" {
  Fs.write_file("host~", host)
  expect "{load().plan([("host", 21)])}"
    == "unmount mount 21 at /srv in namespace host\n  also mount 41 at /data in namespace web"
}

test "a backup adds no copy to a refusal" {
  Fs.write_file("web", busy_web)
  Fs.write_file("web~", busy_web)
  expect reach_of_21() fails Refusal(refusal)
    and "{refusal}" == "mount 41 at /data in namespace web is busy"
}

test "an editor's swap file and lock don't fail the load" {
  Fs.write_file(".host.swp", "b0VIM 9.0\0\0\0")
  file_details.make_symlink("nothing", ".#host")
  expect reach_of_21() == usual_reach
}

test "a backup that can't be read doesn't fail the load" {
  Fs.write_file("web~", web)
  Fs.denied.push("web~")
  expect reach_of_21() == usual_reach
}

test "git's entries don't fail the load, but another subfolder does" {
  Fs.write_file(".gitkeep", "")
  io.make_folders(".git")
  expect reach_of_21() == usual_reach
  io.make_folders("old")
  expect load() fails io.Error { path: "old", reason: :is_folder, .. }
}

test "only a name's first and last characters count" {
  Fs.write_file("db~1", "61 - /mnt - 7 busy")
  Fs.write_file("pod.2", "71 - /mnt - 7 busy")
  expect reach_of_21() fails Refusal(refusal)
    and refusal.blockers.map(blocker => name_of(blocker.mount)) == ["db~1:61", "pod.2:71"]
}

test "a backup doesn't stand in for a snapshot that fails to load" {
  Fs.write_file("web~", web)
  Fs.write_file("web", "")
  expect load() fails NoMounts { namespace: "web" }
  Fs.write_file("web", "41 40 /data - 7 bu")
  expect load() fails BadLine { namespace: "web", line_number: 1, problem: :bad_state }
  Fs.denied.push("web")
  expect load() fails io.Error { path: "web", reason: :denied, .. }
}

test "the folder's own name doesn't matter" {
  Fs.files.clear()
  Fs.write_file(".snapshots~/host", host)
  Fs.write_file(".snapshots~/web", web)
  copies = Snapshots.load(grants.readable(".snapshots~")).reach("host", 21)
  expect copies.map(mount => "{mount}").join(", ") == usual_reach
}

test "a folder with nothing but hidden entries has no mounts, and one of backups fails to load" {
  Fs.files.clear()
  Fs.write_file(".host", host)
  expect reach_of_21() fails UnknownMount(_)
  Fs.write_file("host~", host)
  expect load() fails NoOriginal { backup: "host~" }
}

test "text that a caller hands over keeps its namespace" {
  name = each("web~", ".web")
  snapshots = Snapshots.of(parse_snapshot("host", host) + parse_snapshot(name, web))
  expect snapshots.reach("host", 21).map(mount => "{mount.namespace}") == ["host", name]
  expect snapshots.passed_over.is_empty()
}

test "a backup whose original is missing fails the load" {
  backup = each("web~", "web.~2~")
  io.remove("web")
  Fs.write_file(backup, busy_web)
  expect load() fails NoOriginal(error)
    and error.backup == backup
    and "{error}" == "backup \"{backup}\" has no original in the folder"
}

test "backups beside their original are passed over, as is a hidden name that has none" {
  for name in ["web~", "web.~2~", ".gone~"] { Fs.write_file(name, busy_web) }
  expect reach_of_21() == usual_reach
  expect load().passed_over == [".gone~", "web.~2~", "web~"]
}

test "a backup's original is its name without a numbered ending, or else without its tildes" {
  (backup, original) = each(
    ("db~~~", "db"),
    ("db.~0~", "db"),
    ("db.~012345678901234567890123~", "db"),
    ("db.~~", "db."),
    ("db~2~", "db~2"),
    ("db.2~", "db.2"),
    ("db.~2~~", "db.~2"),
    ("db.~2a~", "db.~2a"),
    ("db.~+2~", "db.~+2"),
    ("db..~2~", "db."),
    ("~db~", "~db"),
  )

  // No other part of the name will do.
  for size in 1..backup.size {
    part = backup[..size]
    if part != original and not part.ends_with("~") { Fs.write_file(part, "1 - / - - idle") }
  }

  Fs.write_file(backup, busy_web)
  expect load() fails NoOriginal(error) and error.backup == backup
  Fs.write_file(original, "1 - / - - idle")
  expect load().passed_over == [backup]
}

test "a backup's original may be another backup" {
  (backup, original) = each(("web~.~2~", "web~"), ("web.~1~.~2~", "web.~1~"))
  Fs.write_file(backup, busy_web)
  expect load() fails NoOriginal(error) and error.backup == backup
  Fs.write_file(original, busy_web)
  expect reach_of_21() == usual_reach
}

test "a name that's all tildes, or a subfolder, is a backup like any other" {
  name = each("~", "~~", "old~")
  Fs.write_file("{name}/web", web)
  expect load() fails NoOriginal(error) and error.backup == name
}

test "a load lists the names that it passed over" {
  expect load().passed_over.is_empty()
  Fs.write_file("web~", web)
  Fs.write_file(".job", "61 - /mnt - 7 busy")
  io.make_folders(".git")
  expect load().passed_over == [".git", ".job", "web~"]
  expect load().namespaces() == ["host", "web"]
  expect reach_of_21() == usual_reach
}

test "a name that's passed over and isn't UTF-8 is ordered by its own bytes" {
  stray = system.decode_file_name(['.', 0x80])
  for name in [".é", stray[..], ".Z"] { Fs.write_file(name, "") }
  expect load().passed_over == [".Z", stray, ".é"]
}

test "backups are checked before any file is read" {
  Fs.files.clear()
  Fs.write_file("host", "")
  Fs.write_file("web~", "41 - /data - 7 idle")
  expect load() fails NoOriginal { backup: "web~" }
  Fs.write_file("web", "41 - /data - 7 idle")
  expect load() fails NoMounts { namespace: "host" }
}

test "a file that isn't granted is neither an original nor passed over" {
  Fs.write_file("host", "21 - /srv 7 - idle")
  for name in ["web", "web~"] { Fs.write_file(name, "41 - /data - 7 idle") }
  expect Snapshots.load(grants.readable_files(".", ["host", "web~"], 1000)) fails NoOriginal {
    backup: "web~",
  }

  expect Snapshots.load(grants.readable_files(".", ["host", "web"], 1000)).passed_over.is_empty()
}
