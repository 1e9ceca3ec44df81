// Lemmas about propagation chains.

part of unmount

proof fn one_more_step(snapshots: Snapshots, from: Mount, via: Mount, to: Mount) {
  require snapshots.leads_to(from, via) and snapshots.holds(to) and propagates(via, to)
  claim snapshots.leads_to(from, to)

  prove every steps: Steps {
    if snapshots.leads_within(from, via, steps.count) { snapshots.leads_to(from, to) }
  } by {
    is_chain(snapshots, from, to, Steps { count: max(steps.count, 0) + 1 })
  }
}

proof fn is_chain(snapshots: Snapshots, from: Mount, to: Mount, steps: Steps) {
  require snapshots.leads_within(from, to, steps.count)
  claim snapshots.leads_to(from, to)
}

spec fn Snapshots.is_closed(self, ids: [Id<Mount>]) -> Bool {
  every from in ids {
    every to: Id<Mount> {
      if @peers.owner_of(from) is some(group) and @receives(group, to) { ids.has(to) }
    }
  }
}

spec fn Snapshots.has_all_within(self, ids: [Id<Mount>], start: Id<Mount>, steps: Int) -> Bool {
  every mount: Mount {
    if @mounts.get(start) is some(asked) and @leads_within(asked, mount, steps) {
      @mounts.find((mount.namespace, mount.id)) is some(id)
        and ids.has(id)
        and @mounts.get(id) == mount
    }
  }
}

proof fn chains_stay_inside(snapshots: Snapshots, ids: [Id<Mount>], start: Id<Mount>, steps: Int) {
  require ids.has(start) and snapshots.is_closed(ids)
  claim snapshots.has_all_within(ids, start, steps)

  if steps > 0 { chains_stay_inside(snapshots, ids, start, steps - 1) }
}

proof fn never_leads_to_master(snapshots: Snapshots, slave: Mount) {
  require snapshots.holds(slave)
  claim every mount: Mount {
    if slave.slave_of is some(master) and snapshots.leads_to(slave, mount) {
      mount.peer_group != master
    }
  }

  prove every steps: Steps { snapshots.stays_below_master(slave, steps.count) } by {
    ranks_never_fall(snapshots, slave, steps.count)
  }
}

spec fn Snapshots.stays_below_master(self, slave: Mount, steps: Int) -> Bool {
  every mount: Mount {
    if @leads_within(slave, mount, steps)
        and slave.slave_of is some(master)
        and mount.peer_group is some(group) {
      @ranks.get(master) is some(above) and @ranks.get(group) is some(below) and above < below
    }
  }
}

proof fn ranks_never_fall(snapshots: Snapshots, slave: Mount, steps: Int) {
  require snapshots.holds(slave)
  claim snapshots.stays_below_master(slave, steps)

  if steps > 0 { ranks_never_fall(snapshots, slave, steps - 1) }
}
