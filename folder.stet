// Loading the snapshots from a folder.

part of unmount

// An editor may rename a snapshot to make its backup, and die before it writes the new one. If that
// backup were passed over, a busy copy in its namespace would go unseen.
pub data NoOriginal { backup: Text }

NoOriginal is Shown {
  fn text(self) -> LogLine { "backup {@backup} has no original in the folder" }
}

// Reads a folder that has one snapshot for each namespace, which is named by its file.
//
// An entry whose name begins with . or ends with ~ is passed over, and listed in `passed_over`.
// Nothing else is, since a snapshot that was left out might hold a busy copy. So any other entry
// that's a subfolder, can't be read or has no mounts fails the call, as does a backup whose
// original is missing.
pub fn Snapshots.load(folder: grants.Readable) -> Snapshots
    fails io.Error | BadLine | NoMounts | NoOriginal uses files.read {
  claim never panics

  // The snapshots hold every mount that's written in any file that the folder lists and that isn't
  // passed over, and no other.
  claim if succeeds {
    any grants.Readable.list_names(_, listed) returned names {
      listed == "."
        and any Snapshots.of(mounts) returned _ {
          are_read_from(snapshots_among(names), mounts) and result.holds_just(mounts)
        }
    }
  }

  // Nothing is left out silently. Each entry is a namespace or else is reported as passed over, and
  // a backup is never all that's left of a snapshot.
  claim if succeeds {
    any grants.Readable.list_names(_, listed) returned names {
      listed == "."
        and every name in names { result.has_namespace(name) != result.passed_over.has(name) }
    }
  }

  claim if succeeds {
    any grants.Readable.list_names(_, listed) returned names {
      listed == "." and every name in names { not lacks_original(names, name) }
    }
  }

  // The report has just the names that are passed over, as often as they're listed, in byte order.
  claim if succeeds {
    any grants.Readable.list_names(_, listed) returned names {
      listed == "."
        and is_permutation(result.passed_over, names.filter(name => is_passed_over(name)))
        and are_in_byte_order(result.passed_over)
    }
  }

  // A backup or a hidden entry is never read, so what it holds can't fail the load. Nor is it a
  // namespace.
  claim before grants.Readable.read(_, file, _) { not is_passed_over(file) }
  claim if succeeds {
    every name: Text {
      if is_passed_over(name) { not result.has_namespace(name) }
    }
  }

  // There's never an answer from a folder in which a snapshot has no mounts.
  claim if succeeds {
    any grants.Readable.list_names(_, listed) returned names {
      listed == "." and every name in snapshots_among(names) { result.has_namespace(name) }
    }
  }

  // It only fails if the folder or one of its files can't be read, or a line, a file or a backup
  // has the fault named.
  claim if fails io.Error(_) {
    grants.Readable.list_names(_, ".") failed _
      or any grants.Readable.list_names(_, _) returned names {
        any grants.Readable.read(_, file, limit) failed _ {
          names.has(file) and limit == system.no_limit
        }
      }
  }

  claim if fails BadLine(error) {
    (any grants.Readable.read(_, file, _) returned contents {
      file == error.namespace and snapshot.is_first_fault(contents.line_list(), error)
    })
      or any grants.Readable.list_names(_, _) returned names {
        any Snapshots.of(mounts) failed _ {
          are_read_from(snapshots_among(names), mounts) and names_a_fault(mounts, error)
        }
      }
  }

  claim if fails NoMounts(error) {
    any grants.Readable.read(_, file, _) returned contents {
      file == error.namespace and snapshot.are_all_skipped(contents.line_list())
    }
  }

  claim if fails NoOriginal(error) {
    any grants.Readable.list_names(_, listed) returned names {
      listed == "." and names.has(error.backup) and lacks_original(names, error.backup)
    }
  }

  entries = folder.list_names(".")
  check_backups(entries)
  var mounts = List<Mount>()
  names = entries.filter(name => not is_hidden_or_backup(name))
  for at, name in names {
    invariant are_read_from(names[..at], mounts)
    invariant every done in names[..at] { has_mount_in(done, mounts) }

    spec before = mounts
    mounts.append(parse_snapshot(name, folder.read(name)))
    prove mounts[before.size].namespace == name
  }

  var snapshots = Snapshots.of(mounts)
  snapshots.passed_over = in_byte_order(entries.filter(name => is_hidden_or_backup(name)))
  prove every mount in mounts {
    snapshots.holds(mount) and snapshots.has_namespace(mount.namespace)
  }

  // Only the names that were read can be namespaces.
  prove every mount: Mount {
    if snapshots.holds(mount) { mounts.has(mount) and names.has(mount.namespace) }
  }

  prove every name in entries { snapshots.passed_over.has(name) == is_passed_over(name) }
  prove every name in entries { names.has(name) != is_passed_over(name) }
  prove every name in entries { snapshots.has_namespace(name) == names.has(name) }
  snapshots
}

fn is_hidden_or_backup(name: Str) -> Bool { name.starts_with(".") or name.ends_with("~") }

fn check_backups(names: [Text]) fails NoOriginal {
  claim if succeeds {
    every name in names { not lacks_original(names, name) }
  }

  claim if fails error {
    names.has(error.backup) and lacks_original(names, error.backup)
  }

  listed = Set.of(names)
  for name in names {
    is_backup = name.ends_with("~") and not name.starts_with(".")
    if is_backup and not listed.has(original_of(name)) { fail NoOriginal { backup: name } }
  }
}

fn original_of(backup: Str) -> Str {
  proved require backup.ends_with("~")
  claim every name: Text { is_original_of(name, backup) == (name == result) }

  unnumbered = backup.trim_suffix("~").trim_end_chars(digits)
  has_number = unnumbered.size < backup.size - 1
  if has_number and unnumbered.strip_suffix(".~") is some(original) { return original }
  backup.trim_end_chars("~")
}

const digits = ascii_set("0123456789")

// The names that README.md says a load passes over. The claims use this, and not the code's test.
spec fn is_passed_over(name: Str) -> Bool { name.bytes.first() == '.' or name.bytes.last() == '~' }

// True if the name is a backup's, and its original isn't among the names.
spec fn lacks_original(names: [Text], name: Str) -> Bool {
  name.bytes.first() != '.'
    and name.bytes.last() == '~'
    and every other in names { not is_original_of(other, name) }
}

// True if the original is the backup without its numbered ending, or else without its final tildes.
spec fn is_original_of(original: [u8], backup: [u8]) -> Bool {
  if not backup.starts_with(original) { return false }
  ending = backup[original.size..]
  if any at in 0..backup.size { is_numbered_ending(backup[at..]) } {
    is_numbered_ending(ending)
  } else {
    original.last() != '~' and every byte in ending { byte == '~' }
  }
}

spec fn is_numbered_ending(ending: [u8]) -> Bool {
  ending is ['.', '~', _, .., '~'] and every at in 2..ending.size - 1 { '0' <= ending[at] <= '9' }
}

spec fn snapshots_among(names: [Text]) -> [Text] { names.filter(name => not is_passed_over(name)) }

// True if each of these files was read, and the mounts are just the ones that their lines describe.
spec fn are_read_from(names: [Text], mounts: [Mount]) -> Bool {
  (every name in names {
    any grants.Readable.read(_, file, _) returned contents {
      file == name and snapshot.has_every_line(name, contents.line_list(), mounts)
    }
  })
    and every mount in mounts {
      names.has(mount.namespace) and any grants.Readable.read(_, file, _) returned contents {
        file == mount.namespace and snapshot.is_read_from(contents.line_list(), mount)
      }
    }
    and if names.all_distinct(name => name) { are_in_line_order(mounts) }
}

// True if the snapshots have at least one mount in this namespace.
spec fn Snapshots.has_namespace(self, namespace: Str) -> Bool {
  any mount: Mount { mount.namespace == namespace and @holds(mount) }
}

spec fn has_mount_in(namespace: Str, mounts: [Mount]) -> Bool {
  any mount in mounts { mount.namespace == namespace }
}

// True if each namespace's mounts are in the order of their lines, so that none is there twice.
spec fn are_in_line_order(mounts: [Mount]) -> Bool {
  every at, mount in mounts {
    every earlier in 0..at {
      mounts[earlier].namespace != mount.namespace
        or mounts[earlier].line_number < mount.line_number
    }
  }
}
