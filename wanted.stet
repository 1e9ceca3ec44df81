// Which mounts a plan has to remove: the wanted ones, and all that they affect.

part of unmount

fn Snapshots.ids_of(self, names: [MountName]) -> List<Id<Mount>> fails UnknownMount {
  claim if succeeds {
    result.size == names.size and every at, name in names { @mounts.find(name) == result[at] }
  }

  claim if fails error { @is_first_unknown(names, error) }

  var ids = List<Id<Mount>>()
  for at, name in names {
    invariant ids.size == at and every i in 0..at { @mounts.find(names[i]) == ids[i] }

    ids.push(@id_of(name.0, name.1))
  }

  ids
}

// Returns the mounts that are named, their children, and so on to any depth.
fn Snapshots.wanted_by(self, names: [MountName]) -> Set<Id<Mount>> fails UnknownMount {
  claim never panics
  claim terminates
  claim if succeeds {
    @are_wanted(names, result) and every name in names { @get(name.0, name.1) is not none }
  }

  claim if fails error { @is_first_unknown(names, error) }

  tops = @ids_of(names)
  prove every id in tops { @mounts.has(id) and @is_wanted(names, @mounts.at(id)) } by {
    is_wanted_at(self, names, @mounts.at(id), Hops { count: 0 })
  }

  var found = List<Id<Mount>>(), seen = Set<Id<Mount>>()
  add_unseen(edit found, edit seen, tops)
  var next = 0
  while next < found.size {
    decreases @mounts.by_id.size() - next
    invariant next <= found.size and found.all_distinct(id => id)
    invariant every id: Id<Mount> { seen.has(id) == found.has(id) }
    invariant every id in tops { seen.has(id) }
    invariant every id in found { @mounts.has(id) and @is_wanted(names, @mounts.at(id)) }
    invariant every i in 0..next {
      every child: Id<Mount> {
        if @children.owner_of(child) == found[i] { seen.has(child) }
      }
    }

    proof no_more_ids_than_mounts(self, found)
    parent = found[next]
    next += 1
    prove every child in @children.members_of(parent) {
      @mounts.has(child) and @is_wanted(names, @mounts.at(child))
    } by {
      child_is_wanted(self, names, @mounts.at(parent), @mounts.at(child))
    }

    add_unseen(edit found, edit seen, @children.members_of(parent))
  }

  prove every depth: Hops { @has_trees_within(seen, names, depth.count) } by {
    trees_stay_inside(self, seen, names, depth.count)
  }

  seen
}

// Returns the wanted mounts, and every copy that a propagation chain leads to from one.
fn Snapshots.affected_by(self, wanted: Set<Id<Mount>>) -> Set<Id<Mount>> {
  proved require every id in wanted { @mounts.has(id) }
  claim every id in wanted { result.has(id) }
  claim every mount: Mount {
    if @is_in(result, mount) {
      any from: Mount { @is_in(wanted, from) and @leads_to(from, mount) }
    }
  }

  claim every from: Mount {
    if @is_in(wanted, from) {
      every mount: Mount {
        if @leads_to(from, mount) { @is_in(result, mount) }
      }
    }
  }

  var affected = Set<Id<Mount>>()
  for id in wanted {
    invariant @is_closed(affected)
    invariant every done: Id<Mount> {
      if wanted.has(done) and not _rest.has(done) { affected.has(done) }
    }

    invariant every mount: Mount {
      if @is_in(affected, mount) {
        any from: Mount { @is_in(wanted, from) and @leads_to(from, mount) }
      }
    }

    prove @is_in(wanted, @mounts.at(id))
    if not affected.has(id) { _ = @copies_of(id, edit affected) }
  }

  prove every from: Mount {
    if @is_in(wanted, from) {
      every mount: Mount {
        if @leads_to(from, mount) { @is_in(affected, mount) }
      }
    }
  } by {
    reach_stays_inside(self, affected, from)
  }

  affected
}
