// Why an unmount is refused.

part of unmount

// A copy that can't be unmounted, because `mount.is_busy`, or it has child mounts, or it's buried,
// or for more than one of those reasons.
pub data Blocker {
  mount: Mount,
  covered_by: List<Mount>,
  // Only a plan's refusal sets this. It's shared, since one mount may bury any number of others.
  buried_by: Frozen<Mount>? = none,
}

Blocker is Shown {
  fn text(self) -> Text {
    var reasons = List<Text>()
    if @mount.is_busy { reasons.push("busy") }
    if not @covered_by.is_empty() {
      reasons.push("covered by {@covered_by.map(child => "{child.label()}").join(", ")}")
    }

    if @buried_by is some(burier) { reasons.push("buried by {burier.value.label()}") }
    "{@mount} is {reasons.join(", and ")}"
  }
}

// Every copy that stands in the way of an unmount. As text, it has a line for each.
pub data Refusal { blockers: List<Blocker> }

Refusal is Shown {
  fn text(self) -> Text { @blockers.map(blocker => "{blocker}").join("\n") }
}

spec fn Snapshots.covers(self, child: Mount, mount: Mount) -> Bool {
  @holds(child) and child.namespace == mount.namespace and child.parent == mount.id
}

spec fn Snapshots.is_covered(self, mount: Mount) -> Bool {
  any child: Mount { @covers(child, mount) }
}

// True if the blocker's mount is busy or covered, and the blocker lists just its children, once
// each. A reach takes no account of burying.
spec fn Snapshots.explains(self, blocker: Blocker) -> Bool {
  (blocker.mount.is_busy or blocker.covered_by.size >= 1)
    and blocker.buried_by is none
    and blocker.covered_by.all_distinct(child => child)
    and every child: Mount {
      blocker.covered_by.has(child) == @covers(child, blocker.mount)
    }
}

// True if the mount is busy, or has a child that isn't gone.
spec fn Snapshots.is_blocked(self, mount: Mount, is_gone: fn(Mount) -> Bool) -> Bool {
  mount.is_busy or any child: Mount { @covers(child, mount) and not is_gone(child) }
}

// True if the blocker lists just its mount's children that aren't gone, once each.
spec fn Snapshots.lists_children(self, blocker: Blocker, is_gone: fn(Mount) -> Bool) -> Bool {
  blocker.covered_by.all_distinct(child => child) and every child: Mount {
    blocker.covered_by.has(child) == (@covers(child, blocker.mount) and not is_gone(child))
  }
}

// True if the blocker lists those children, and either names a burier that isn't gone for a mount
// that counts as buried, or names none for any other mount that's blocked.
spec fn Snapshots.describes(
  self,
  blocker: Blocker,
  is_gone: fn(Mount) -> Bool,
  is_buried: fn(Mount) -> Bool,
) -> Bool {
  @lists_children(blocker, is_gone)
    and if blocker.buried_by is some(burier) {
      is_buried(blocker.mount)
        and @buries(burier.value, blocker.mount)
        and not is_gone(burier.value)
    } else {
      not is_buried(blocker.mount) and @is_blocked(blocker.mount, is_gone)
    }
}

// Says why a mount can't be removed, supposing that the mounts in `gone` have been.
fn Snapshots.blocker_at(self, id: Id<Mount>, gone: Set<Id<Mount>>) -> Blocker? {
  require @mounts.has(id)
  claim if result is some(blocker) {
    blocker.mount == @mounts.at(id)
      and @describes(blocker, child => @is_in(gone, child), _ => false)
  } else {
    not @is_blocked(@mounts.at(id), child => @is_in(gone, child))
  }

  mount = @mounts.at(id)
  children = @children.members_of(id)
  prove every child: Mount {
    if @covers(child, mount) {
      @mounts.find((child.namespace, child.id)) is some(child_id)
        and @children.owner_of(child_id) == id
        and children.has(child_id)
    }
  }

  left = children.filter(child => not gone.has(child))
  if not mount.is_busy and left.is_empty() { return none }
  prove every child in left {
    @covers(@mounts.at(child), mount) and not @is_in(gone, @mounts.at(child))
  }

  prove mount.is_busy or left.has(left[0])
  Blocker { mount, covered_by: left.map(child => @mounts.at(child)) }
}
