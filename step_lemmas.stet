// What stays true from one of a plan's steps to the next.

part of unmount

// True if the steps can be taken, and each is for the wanted mount that has priority.
spec fn Snapshots.are_right_steps(self, wanted: Set<Id<Mount>>, steps: [Step]) -> Bool {
  @are_steps(steps)
    and (every step in steps { @is_in(wanted, step.mount) })
    and @are_in_order(steps, mount => @is_in(wanted, mount))
}

// True if the mount is wanted and could go, and no other such mount has priority.
spec fn Snapshots.is_next(self, wanted: Set<Id<Mount>>, steps: [Step], id: Id<Mount>) -> Bool {
  next = @mounts.get(id) else return false
  wanted.has(id) and @could_go(steps, next) and every mount: Mount {
    if @is_in(wanted, mount) and @could_go(steps, mount) { not has_priority(mount, next) }
  }
}

// True if the steps are right, and all the rest agrees with them.
spec fn Snapshots.is_up_to_date(self, wanted: Set<Id<Mount>>, progress: Progress) -> Bool {
  @are_right_steps(wanted, progress.steps)
    and @are_removed(progress.steps, progress.gone)
    and (every id in progress.gone { @mounts.has(id) })
    and @are_waits_after(progress.gone, progress.waits)
    and @are_burials_after(progress.gone, progress.burials)
    and (every id in wanted { progress.burials.lineage.has(id) })
    and @is_queue_of_ready(wanted, progress)
}

spec fn Snapshots.is_queue_of_ready(self, wanted: Set<Id<Mount>>, progress: Progress) -> Bool {
  @is_queue(progress.queue.items()) and every turn in progress.queue.items() {
    wanted.has(turn.mount) and progress.waits.ready.has(turn.mount)
  }
}

// True if each wanted mount that's ready is gone, buried or queued, apart from those in `taken`.
spec fn Progress.forgets_none(self, wanted: Set<Id<Mount>>, taken: [Id<Mount>]) -> Bool {
  every id: Id<Mount> {
    if wanted.has(id) and @waits.ready.has(id) and not taken.has(id) {
      @gone.has(id) or @burials.has(id) or is_queued(@queue.items(), id)
    }
  }
}

// A wanted mount could go just when it's ready, and is neither gone nor buried.
proof fn could_go_unless_waiting(snapshots: Snapshots, wanted: Set<Id<Mount>>, progress: Progress) {
  require snapshots.is_up_to_date(wanted, progress)
  claim every id: Id<Mount> {
    if wanted.has(id) and snapshots.mounts.get(id) is some(mount) {
      snapshots.could_go(progress.steps, mount)
        == (progress.waits.ready.has(id)
          and not progress.gone.has(id)
          and not progress.burials.has(id))
    }
  } by {
    ready_has_clear_reach(snapshots, progress.steps, progress.gone, progress.waits, id)
    waits_while_buried(snapshots, progress.gone, progress.burials, id)
  }
}

// All the copies that a step removes are ready.
proof fn reach_is_ready(
  snapshots: Snapshots,
  wanted: Set<Id<Mount>>,
  progress: Progress,
  id: Id<Mount>,
) {
  require snapshots.is_up_to_date(wanted, progress)
    and snapshots.is_next(wanted, progress.steps, id)
  claim every other: Id<Mount> {
    if snapshots.mounts.get(other) is some(mount)
        and snapshots.leads_to(snapshots.mounts.at(id), mount) {
      progress.waits.ready.has(other)
    }
  }

  could_go_unless_waiting(snapshots, wanted, progress)
  ready_is_closed(snapshots, progress.waits)
  reach_stays_inside(snapshots, progress.waits.ready, snapshots.mounts.at(id))
}

proof fn one_more_in_order(
  snapshots: Snapshots,
  wanted: Set<Id<Mount>>,
  earlier: [Step],
  step: Step,
) {
  require snapshots.are_in_order(earlier, mount => snapshots.is_in(wanted, mount))
  require every mount: Mount {
    if snapshots.is_in(wanted, mount) and snapshots.could_go(earlier, mount) {
      not has_priority(mount, step.mount)
    }
  }

  claim snapshots.are_in_order(earlier + [step], mount => snapshots.is_in(wanted, mount))
}
