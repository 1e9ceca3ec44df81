// Loading the snapshots from a folder.

part of unmount

// An editor may rename a snapshot to make its backup, and die before it writes the new one. If that
// backup were passed over, a busy copy in its namespace would go unseen.
pub data NoOriginal { backup: Text }

NoOriginal is Shown {
  fn text(self) -> LogLine { "backup {@backup} has no original in the folder" }
}

// Reads a folder that has one snapshot for each namespace, which is named by its file.
//
// An entry whose name begins with . or ends with ~ is passed over, and listed in `passed_over`.
// Nothing else is, since a snapshot that was left out might hold a busy copy. So any other entry
// that's a subfolder, can't be read or has no mounts fails the call, as does a backup whose
// original is missing.
pub fn Snapshots.load(folder: grants.Readable) -> Snapshots
    fails io.Error | BadLine | NoMounts | NoOriginal uses files.read {
  claim never panics

  // Each of these four rules is about the names that the folder lists. See folder_rules.stet.
  claim if succeeds {
    any grants.Readable.list_names(_, listed) returned names {
      listed == "."
        and result.holds_files(snapshots_among(names))
        and result.accounts_for(names)
        and result.reports_passed_over(names)
        and have_their_originals(names)
    }
  }

  // A backup or a hidden entry is never read, so what it holds can't fail the load. Nor is it a
  // namespace.
  claim before grants.Readable.read(_, file, _) { not is_passed_over(file) }
  claim if succeeds {
    every name: Text {
      if is_passed_over(name) { not result.has_namespace(name) }
    }
  }

  // It only fails if the folder or one of its files can't be read, or a line, a file or a backup
  // has the fault named.
  claim if fails io.Error(_) {
    grants.Readable.list_names(_, ".") failed _
      or any grants.Readable.list_names(_, _) returned names {
        any grants.Readable.read(_, file, limit) failed _ {
          names.has(file) and limit == system.no_limit
        }
      }
  }

  claim if fails BadLine(error) {
    (any grants.Readable.read(_, file, _) returned contents {
      file == error.namespace and snapshot.is_first_fault(contents.line_list(), error)
    })
      or any grants.Readable.list_names(_, _) returned names {
        any Snapshots.of(mounts) failed _ {
          are_read_from(snapshots_among(names), mounts) and names_a_fault(mounts, error)
        }
      }
  }

  claim if fails NoMounts(error) {
    any grants.Readable.read(_, file, _) returned contents {
      file == error.namespace and snapshot.are_all_skipped(contents.line_list())
    }
  }

  claim if fails NoOriginal(error) {
    any grants.Readable.list_names(_, listed) returned names {
      listed == "." and names.has(error.backup) and lacks_original(names, error.backup)
    }
  }

  entries = folder.list_names(".")
  check_backups(entries)
  var mounts = List<Mount>()
  names = entries.filter(name => not is_hidden_or_backup(name))
  for at, name in names {
    invariant are_read_from(names[..at], mounts)
    invariant every done in names[..at] { has_mount_in(done, mounts) }

    spec before = mounts
    mounts.append(parse_snapshot(name, folder.read(name)))
    prove mounts[before.size].namespace == name
  }

  var snapshots = Snapshots.of(mounts)
  snapshots.passed_over = in_byte_order(entries.filter(name => is_hidden_or_backup(name)))
  prove every mount in mounts {
    snapshots.holds(mount) and snapshots.has_namespace(mount.namespace)
  }

  // Only the names that were read can be namespaces.
  prove every mount: Mount {
    if snapshots.holds(mount) { mounts.has(mount) and names.has(mount.namespace) }
  }

  prove every name in entries { snapshots.passed_over.has(name) == is_passed_over(name) }
  prove every name in entries { snapshots.has_namespace(name) == names.has(name) }
  snapshots
}

fn is_hidden_or_backup(name: Str) -> Bool { name.starts_with(".") or name.ends_with("~") }

fn check_backups(names: [Text]) fails NoOriginal {
  claim if succeeds { have_their_originals(names) }
  claim if fails error {
    names.has(error.backup) and lacks_original(names, error.backup)
  }

  listed = Set.of(names)
  for name in names {
    is_backup = name.ends_with("~") and not name.starts_with(".")
    if is_backup and not listed.has(original_of(name)) { fail NoOriginal { backup: name } }
  }
}

fn original_of(backup: Str) -> Str {
  proved require backup.ends_with("~")
  claim every name: Text { is_original_of(name, backup) == (name == result) }

  unnumbered = backup.trim_suffix("~").trim_end_chars(digits)
  has_number = unnumbered.size < backup.size - 1
  if has_number and unnumbered.strip_suffix(".~") is some(original) { return original }
  backup.trim_end_chars("~")
}

const digits = ascii_set("0123456789")
