// The rules of a plan, in terms of what the snapshots' lines say. Only claims use these.

part of unmount

spec fn Snapshots.is_first_unknown(self, names: [MountName], error: UnknownMount) -> Bool {
  any at, name in names {
    name == (error.namespace, error.id)
      and @get(name.0, name.1) is none
      and every earlier in names[..at] { @get(earlier.0, earlier.1) is not none }
  }
}

// True if the mount is one of those named, or is under one at any depth.
spec fn Snapshots.is_wanted(self, names: [MountName], mount: Mount) -> Bool {
  any depth: Hops { @is_wanted_within(names, mount, depth.count) }
}

spec fn Snapshots.is_wanted_within(self, names: [MountName], mount: Mount, depth: Int) -> Bool {
  if @holds(mount) and names.has((mount.namespace, mount.id)) { return true }
  depth > 0 and any parent: Mount {
    @is_wanted_within(names, parent, depth - 1) and @covers(mount, parent)
  }
}

spec fn Snapshots.is_affected(self, names: [MountName], mount: Mount) -> Bool {
  any from: Mount { @is_wanted(names, from) and @leads_to(from, mount) }
}

spec fn Step.removes(self, mount: Mount) -> Bool { @mount == mount or @other_copies.has(mount) }

spec fn is_removed(steps: [Step], mount: Mount) -> Bool {
  any step in steps { step.removes(mount) }
}

// True if the mount is neither busy nor still covered, after the earlier steps.
spec fn Snapshots.is_clear(self, earlier: [Step], mount: Mount) -> Bool {
  not mount.is_busy and every child: Mount {
    if @covers(child, mount) { is_removed(earlier, child) }
  }
}

// True if the two name the same parent in the same snapshot, and the lower one's mount point begins
// with the upper one's and then a slash.
spec fn lies_over(upper: Mount, lower: Mount) -> Bool {
  upper.namespace == lower.namespace
    and upper.parent is not none
    and upper.parent == lower.parent
    and lower.mount_point.starts_with(upper.mount_point + ['/'])
}

// True if the burier lies over the mount, or over one that it's under at any depth.
spec fn Snapshots.buries(self, burier: Mount, mount: Mount) -> Bool {
  any depth: Hops { @buries_within(burier, mount, depth.count) }
}

spec fn Snapshots.buries_within(self, burier: Mount, mount: Mount, depth: Int) -> Bool {
  claim if result { @holds(burier) and @holds(mount) }

  if @holds(burier) and @holds(mount) and lies_over(burier, mount) { return true }
  depth > 0 and any parent: Mount {
    @buries_within(burier, parent, depth - 1) and @covers(mount, parent)
  }
}

// True if a mount that the earlier steps left buries this one.
spec fn Snapshots.is_buried(self, earlier: [Step], mount: Mount) -> Bool {
  any burier: Mount { @buries(burier, mount) and not is_removed(earlier, burier) }
}

// True if the mount could get the next step, were it wanted.
spec fn Snapshots.could_go(self, earlier: [Step], mount: Mount) -> Bool {
  @has_clear_reach(earlier, mount) and not @is_buried(earlier, mount)
}

// True if the earlier steps left the mount, and its reach among what they left wouldn't be refused.
spec fn Snapshots.has_clear_reach(self, earlier: [Step], mount: Mount) -> Bool {
  not is_removed(earlier, mount) and every other: Mount {
    if @leads_to(mount, other) and not is_removed(earlier, other) { @is_clear(earlier, other) }
  }
}

// True if the step can be taken next, and lists each copy that it would remove, once.
spec fn Snapshots.is_step(self, earlier: [Step], step: Step) -> Bool {
  @could_go(earlier, step.mount)
    and (every mount: Mount {
      step.removes(mount) == (@leads_to(step.mount, mount) and not is_removed(earlier, mount))
    })
    and not step.other_copies.has(step.mount)
    and step.other_copies.all_distinct(mount => mount)
}

spec fn Snapshots.are_steps(self, steps: [Step]) -> Bool {
  last = steps.last() else return true
  @are_steps(steps[..steps.size - 1]) and @is_step(steps[..steps.size - 1], last)
}

// True if the steps can be taken in this order, and each unmounts a wanted mount.
spec fn Snapshots.can_follow(self, names: [MountName], steps: [Step]) -> Bool {
  @are_steps(steps) and every step in steps { @is_wanted(names, step.mount) }
}

// True if `a` is in a namespace whose name is earlier in byte order, or has a higher id in the
// same.
spec fn has_priority(a: Mount, b: Mount) -> Bool {
  (system.raw_name_bytes(a.namespace), b.id) < (system.raw_name_bytes(b.namespace), a.id)
}

// True if no step passes over a wanted mount that could go and has priority.
spec fn Snapshots.are_in_order(self, steps: [Step], is_wanted: fn(Mount) -> Bool) -> Bool {
  every at, step in steps {
    every mount: Mount {
      if is_wanted(mount) and @could_go(steps[..at], mount) { not has_priority(mount, step.mount) }
    }
  }
}

spec fn Snapshots.leaves_wanted(self, names: [MountName], steps: [Step]) -> Bool {
  any mount: Mount { @is_wanted(names, mount) and not is_removed(steps, mount) }
}

// True if no further step could be taken after these.
spec fn Snapshots.runs_out(self, names: [MountName], steps: [Step]) -> Bool {
  every mount: Mount {
    if @is_wanted(names, mount) { not @could_go(steps, mount) }
  }
}
