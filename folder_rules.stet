// The rules of a load, in terms of what the folder lists and holds. Only claims use these.

part of unmount

// True if the snapshots hold every mount that's written in these files, and no other.
spec fn Snapshots.holds_files(self, names: [Text]) -> Bool {
  any Snapshots.of(mounts) returned _ { are_read_from(names, mounts) and @holds_just(mounts) }
}

// True if nothing is left out silently: each entry either has a mount, or is reported as passed
// over. So there's never an answer from a folder in which a snapshot has no mounts.
spec fn Snapshots.accounts_for(self, names: [Text]) -> Bool {
  every name in names { @has_namespace(name) != @passed_over.has(name) }
}

// True if the report has just the names that are passed over, as often as they're listed, in byte
// order.
spec fn Snapshots.reports_passed_over(self, names: [Text]) -> Bool {
  is_permutation(@passed_over, names.filter(name => is_passed_over(name)))
    and are_in_byte_order(@passed_over)
}

// True if no backup is all that's left of a snapshot.
spec fn have_their_originals(names: [Text]) -> Bool {
  every name in names { not lacks_original(names, name) }
}

// The names that README.md says a load passes over. The claims use this, and not the code's test.
spec fn is_passed_over(name: Str) -> Bool { name.bytes.first() == '.' or name.bytes.last() == '~' }

// True if the name is a backup's, and its original isn't among the names.
spec fn lacks_original(names: [Text], name: Str) -> Bool {
  name.bytes.first() != '.'
    and name.bytes.last() == '~'
    and every other in names { not is_original_of(other, name) }
}

// True if the original is the backup without its numbered ending, or else without its final tildes.
spec fn is_original_of(original: [u8], backup: [u8]) -> Bool {
  if not backup.starts_with(original) { return false }
  ending = backup[original.size..]
  if any at in 0..backup.size { is_numbered_ending(backup[at..]) } {
    is_numbered_ending(ending)
  } else {
    original.last() != '~' and every byte in ending { byte == '~' }
  }
}

spec fn is_numbered_ending(ending: [u8]) -> Bool {
  ending is ['.', '~', _, .., '~'] and every at in 2..ending.size - 1 { '0' <= ending[at] <= '9' }
}

spec fn snapshots_among(names: [Text]) -> [Text] { names.filter(name => not is_passed_over(name)) }

// True if each of these files was read, and the mounts are just the ones that their lines describe.
spec fn are_read_from(names: [Text], mounts: [Mount]) -> Bool {
  (every name in names {
    any grants.Readable.read(_, file, _) returned contents {
      file == name and snapshot.has_every_line(name, contents.line_list(), mounts)
    }
  })
    and every mount in mounts {
      names.has(mount.namespace) and any grants.Readable.read(_, file, _) returned contents {
        file == mount.namespace and snapshot.is_read_from(contents.line_list(), mount)
      }
    }
    and if names.all_distinct(name => name) { are_in_line_order(mounts) }
}

// True if the snapshots have at least one mount in this namespace.
spec fn Snapshots.has_namespace(self, namespace: Str) -> Bool {
  any mount: Mount { mount.namespace == namespace and @holds(mount) }
}

spec fn has_mount_in(namespace: Str, mounts: [Mount]) -> Bool {
  any mount in mounts { mount.namespace == namespace }
}

// True if each namespace's mounts are in the order of their lines, so that none is there twice.
spec fn are_in_line_order(mounts: [Mount]) -> Bool {
  every at, mount in mounts {
    every earlier in 0..at {
      mounts[earlier].namespace != mount.namespace
        or mounts[earlier].line_number < mount.line_number
    }
  }
}
