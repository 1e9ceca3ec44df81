// The rules of a refusal, in terms of what the snapshots' lines say. Only claims use these.

part of unmount

spec fn Snapshots.covers(self, child: Mount, mount: Mount) -> Bool {
  @holds(child) and child.namespace == mount.namespace and child.parent == mount.id
}

spec fn Snapshots.is_covered(self, mount: Mount) -> Bool {
  any child: Mount { @covers(child, mount) }
}

// True if the blocker's mount is busy or covered, and the blocker lists just its children, once
// each. A reach takes no account of burying.
spec fn Snapshots.explains(self, blocker: Blocker) -> Bool {
  (blocker.mount.is_busy or blocker.covered_by.size >= 1)
    and blocker.buried_by is none
    and blocker.covered_by.all_distinct(child => child)
    and every child: Mount {
      blocker.covered_by.has(child) == @covers(child, blocker.mount)
    }
}

// True if the mount is busy, or has a child that isn't gone.
spec fn Snapshots.is_blocked(self, mount: Mount, is_gone: fn(Mount) -> Bool) -> Bool {
  mount.is_busy or any child: Mount { @covers(child, mount) and not is_gone(child) }
}

// True if the blocker lists just its mount's children that aren't gone, once each.
spec fn Snapshots.lists_children(self, blocker: Blocker, is_gone: fn(Mount) -> Bool) -> Bool {
  blocker.covered_by.all_distinct(child => child) and every child: Mount {
    blocker.covered_by.has(child) == (@covers(child, blocker.mount) and not is_gone(child))
  }
}

// True if the blocker lists those children, and either names a burier that isn't gone for a mount
// that counts as buried, or names none for any other mount that's blocked.
spec fn Snapshots.describes(
  self,
  blocker: Blocker,
  is_gone: fn(Mount) -> Bool,
  is_buried: fn(Mount) -> Bool,
) -> Bool {
  @lists_children(blocker, is_gone)
    and if blocker.buried_by is some(burier) {
      is_buried(blocker.mount)
        and @buries(burier.value, blocker.mount)
        and not is_gone(burier.value)
    } else {
      not is_buried(blocker.mount) and @is_blocked(blocker.mount, is_gone)
    }
}

// True if the refusal names just those of the suspects that are blocked or count as buried, and
// gives the true reasons.
spec fn Snapshots.blames(
  self,
  refusal: Refusal,
  is_suspect: fn(Mount) -> Bool,
  is_gone: fn(Mount) -> Bool,
  is_buried: fn(Mount) -> Bool,
) -> Bool {
  (every blocker in refusal.blockers {
    is_suspect(blocker.mount) and @describes(blocker, is_gone, is_buried)
  })
    and every mount: Mount {
      if is_suspect(mount) and (@is_blocked(mount, is_gone) or is_buried(mount)) {
        any blocker in refusal.blockers { blocker.mount == mount }
      }
    }
}

// True if an affected mount is busy, or has a child that isn't affected.
spec fn Snapshots.has_cause(self, names: [MountName]) -> Bool {
  any mount: Mount {
    @is_affected(names, mount) and @is_blocked(mount, child => @is_affected(names, child))
  }
}

spec fn Snapshots.names_causes(self, names: [MountName], refusal: Refusal) -> Bool {
  @blames(
    refusal,
    mount => @is_affected(names, mount),
    child => @is_affected(names, child),
    _ => false,
  )
}

// True if no step is possible after these, and the refusal names the affected mounts that they
// leave covered, and the wanted mounts that they leave buried.
spec fn Snapshots.names_stuck(self, names: [MountName], steps: [Step], refusal: Refusal) -> Bool {
  @can_follow(names, steps)
    and @runs_out(names, steps)
    and @blames(
      refusal,
      mount => @is_affected(names, mount),
      child => is_removed(steps, child),
      mount => @is_wanted(names, mount)
        and not is_removed(steps, mount)
        and @is_buried(steps, mount),
    )
}
