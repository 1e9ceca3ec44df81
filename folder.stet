// Loading the snapshots from a folder.

part of unmount

// Reads a folder that has one snapshot for each namespace, which is named by its file.
//
// Nothing in the folder is skipped, since a snapshot that was left out might hold a busy copy. So
// a subfolder or an unreadable file fails the call.
pub fn Snapshots.load(folder: grants.Readable) -> Snapshots fails io.Error | BadLine
    uses files.read {
  // The snapshots hold every mount that's written in any file that the folder lists, and no other.
  claim if succeeds {
    any grants.Readable.list_names(_, listed) returned names {
      listed == "."
        and any Snapshots.of(mounts) returned _ {
          are_read_from(names, mounts) and result.holds_just(mounts)
        }
    }
  }

  var mounts = List<Mount>()
  names = folder.list_names(".")
  for at, name in names {
    invariant are_read_from(names[..at], mounts)

    mounts.append(parse_snapshot(name, folder.read(name)))
  }

  Snapshots.of(mounts)
}

// True if each of these files was read, and the mounts are just the ones that their lines describe.
spec fn are_read_from(names: [Text], mounts: [Mount]) -> Bool {
  (every name in names {
    any grants.Readable.read(_, file, _) returned contents {
      file == name and snapshot.has_every_line(name, contents.line_list(), mounts)
    }
  })
    and every mount in mounts {
      names.has(mount.namespace) and any grants.Readable.read(_, file, _) returned contents {
        file == mount.namespace and snapshot.is_read_from(contents.line_list(), mount)
      }
    }
}
