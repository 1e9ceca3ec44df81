// Lemmas about propagation chains.

part of unmount

proof fn one_more_step(snapshots: Snapshots, from: Mount, via: Mount, to: Mount) {
  require snapshots.leads_to(from, via) and snapshots.holds(to) and propagates(via, to)
  claim snapshots.leads_to(from, to)

  prove every steps: Steps {
    if snapshots.leads_within(from, via, steps.count) { snapshots.leads_to(from, to) }
  } by {
    is_chain(snapshots, from, to, Steps { count: max(steps.count, 0) + 1 })
  }
}

proof fn is_chain(snapshots: Snapshots, from: Mount, to: Mount, steps: Steps) {
  require snapshots.leads_within(from, to, steps.count)
  claim snapshots.leads_to(from, to)
}

spec fn Snapshots.is_closed(self, ids: Set<Id<Mount>>) -> Bool {
  every from: Id<Mount> {
    every to: Id<Mount> {
      if ids.has(from) and @peers.owner_of(from) is some(group) and @receives(group, to) {
        ids.has(to)
      }
    }
  }
}

spec fn Snapshots.has_all_within(self, ids: Set<Id<Mount>>, start: Id<Mount>, steps: Int) -> Bool {
  every mount: Mount {
    if @mounts.get(start) is some(asked) and @leads_within(asked, mount, steps) {
      @is_in(ids, mount)
    }
  }
}

proof fn chains_stay_inside(
  snapshots: Snapshots,
  ids: Set<Id<Mount>>,
  start: Id<Mount>,
  steps: Int,
) {
  require ids.has(start) and snapshots.is_closed(ids)
  claim snapshots.has_all_within(ids, start, steps)

  if steps > 0 { chains_stay_inside(snapshots, ids, start, steps - 1) }
}

// Ranks never fall along a chain, and every master of the first mount ranks before its group.
proof fn never_leads_to_master(snapshots: Snapshots, slave: Mount) {
  require snapshots.holds(slave)
  claim every mount: Mount {
    if snapshots.leads_to(slave, mount) and mount.peer_group is some(group) {
      slave.slave_of != group and not snapshots.has_master(slave, group)
    }
  }

  prove every steps: Steps { snapshots.reaches_rank_later(slave, steps.count) } by {
    ranks_never_fall(snapshots, slave, steps.count)
  }

  prove every steps: Steps { snapshots.masters_rank_earlier(slave, steps.count) } by {
    masters_come_first(snapshots, slave, steps.count)
  }
}

spec fn Snapshots.ranks_before(self, first: GroupNumber, second: GroupNumber) -> Bool {
  @ranks.get(first) is some(above) and @ranks.get(second) is some(below) and above < below
}

spec fn Snapshots.reaches_rank_later(self, slave: Mount, steps: Int) -> Bool {
  every mount: Mount {
    if @leads_within(slave, mount, steps) and mount.peer_group is some(group) {
      slave.peer_group is some(own) and (own == group or @ranks_before(own, group))
    }
  }
}

proof fn ranks_never_fall(snapshots: Snapshots, slave: Mount, steps: Int) {
  require snapshots.holds(slave)
  claim snapshots.reaches_rank_later(slave, steps)

  if steps > 0 { ranks_never_fall(snapshots, slave, steps - 1) }
}

spec fn Snapshots.masters_rank_earlier(self, slave: Mount, steps: Int) -> Bool {
  every master: GroupNumber {
    if @has_master_within(slave, master, steps) and slave.peer_group is some(own) {
      @ranks_before(master, own)
    }
  }
}

proof fn masters_come_first(snapshots: Snapshots, slave: Mount, steps: Int) {
  require snapshots.holds(slave)
  claim snapshots.masters_rank_earlier(slave, steps)

  if steps > 0 { masters_come_first(snapshots, slave, steps - 1) }
}
