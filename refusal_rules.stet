// The rules of a refusal, in terms of what the snapshots' lines say. Only claims use these.

part of unmount

spec fn Snapshots.covers(self, child: Mount, mount: Mount) -> Bool {
  @holds(child) and child.namespace == mount.namespace and child.parent == mount.id
}

spec fn Snapshots.is_covered(self, mount: Mount) -> Bool {
  any child: Mount { @covers(child, mount) }
}

// The next three take `is_left`, which says which mounts the refusal supposes to be still there.

// True if the mount is busy, or has a child that's left.
spec fn Snapshots.is_blocked(self, mount: Mount, is_left: fn(Mount) -> Bool) -> Bool {
  mount.is_busy or any child: Mount { @covers(child, mount) and is_left(child) }
}

// True if the blocker lists just its mount's children that are left, once each, and either names a
// burier that's left, or is for a mount that's blocked.
spec fn Snapshots.explains(self, blocker: Blocker, is_left: fn(Mount) -> Bool) -> Bool {
  blocker.covered_by.all_distinct(child => child)
    and (every child: Mount {
      blocker.covered_by.has(child) == (@covers(child, blocker.mount) and is_left(child))
    })
    and if blocker.buried_by is some(burier) {
      @buries(burier.value, blocker.mount) and is_left(burier.value)
    } else {
      @is_blocked(blocker.mount, is_left)
    }
}

// True if the refusal names only suspects, once each and for true reasons, and leaves out none
// that's blocked.
spec fn Snapshots.blames(
  self,
  refusal: Refusal,
  is_suspect: fn(Mount) -> Bool,
  is_left: fn(Mount) -> Bool,
) -> Bool {
  refusal.blockers.all_distinct(blocker => blocker.mount)
    and (every blocker in refusal.blockers {
      is_suspect(blocker.mount) and @explains(blocker, is_left)
    })
    and every mount: Mount {
      if is_suspect(mount) and @is_blocked(mount, is_left) {
        any blocker in refusal.blockers { blocker.mount == mount }
      }
    }
}

spec fn Refusal.names_no_burier(self) -> Bool {
  every blocker in @blockers { blocker.buried_by is none }
}

spec fn Refusal.calls_buried(self, mount: Mount) -> Bool {
  any blocker in @blockers { blocker.mount == mount and blocker.buried_by is not none }
}

// True if the refusal names just the copies in the mount's reach that are busy or covered, with all
// of their children.
spec fn Snapshots.names_copies_in_use(self, asked: Mount, refusal: Refusal) -> Bool {
  @blames(refusal, mount => @leads_to(asked, mount), child => @holds(child))
    and refusal.names_no_burier()
}

// True if an affected mount is busy, or has a child that isn't affected.
spec fn Snapshots.has_cause(self, names: [MountName]) -> Bool {
  any mount: Mount {
    @is_affected(names, mount) and @is_blocked(mount, child => not @is_affected(names, child))
  }
}

// True if the refusal names just those mounts, with just those children.
spec fn Snapshots.names_causes(self, names: [MountName], refusal: Refusal) -> Bool {
  @blames(refusal, mount => @is_affected(names, mount), child => not @is_affected(names, child))
    and refusal.names_no_burier()
}

// True if no step is possible after these, and the refusal names the affected mounts that they
// leave covered, and the wanted mounts that they leave buried.
spec fn Snapshots.names_stuck(self, names: [MountName], steps: [Step], refusal: Refusal) -> Bool {
  @can_follow(names, steps)
    and @runs_out(names, steps)
    and @blames(refusal, mount => @is_affected(names, mount), other => not is_removed(steps, other))
    and every mount: Mount {
      refusal.calls_buried(mount)
        == (@is_wanted(names, mount) and not is_removed(steps, mount) and @is_buried(steps, mount))
    }
}
