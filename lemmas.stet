// Lemmas about searching the mounts, and about propagation chains.

part of unmount

// A loop that meets each mount at most once has to end. Its `decreases` counts the mounts that it
// hasn't met, and this shows that the count is never negative.
proof fn no_more_ids_than_mounts(snapshots: Snapshots, ids: [Id<Mount>]) {
  require ids.all_distinct(id => id) and every id in ids { snapshots.mounts.has(id) }
  claim ids.size <= snapshots.mounts.by_id.size()

  by_id = snapshots.mounts.by_id
  pigeonhole_in_range(ids, id => by_id.position_of(id), 0, by_id.size())
}

proof fn one_more_hop(snapshots: Snapshots, from: Mount, via: Mount, to: Mount) {
  require snapshots.leads_to(from, via) and snapshots.holds(to) and propagates(via, to)
  claim snapshots.leads_to(from, to)

  prove every hops: Hops {
    if snapshots.leads_within(from, via, hops.count) { snapshots.leads_to(from, to) }
  } by {
    is_chain(snapshots, from, to, Hops { count: max(hops.count, 0) + 1 })
  }
}

proof fn is_chain(snapshots: Snapshots, from: Mount, to: Mount, hops: Hops) {
  require snapshots.leads_within(from, to, hops.count)
  claim snapshots.leads_to(from, to)
}

spec fn Snapshots.is_closed(self, ids: Set<Id<Mount>>) -> Bool {
  every from: Id<Mount> {
    every to: Id<Mount> {
      if ids.has(from) and @peers.owner_of(from) is some(group) and @receives(group, to) {
        ids.has(to)
      }
    }
  }
}

spec fn Snapshots.has_all_within(self, ids: Set<Id<Mount>>, start: Id<Mount>, hops: Int) -> Bool {
  every mount: Mount {
    if @mounts.get(start) is some(asked) and @leads_within(asked, mount, hops) {
      @is_in(ids, mount)
    }
  }
}

proof fn chains_stay_inside(
  snapshots: Snapshots,
  ids: Set<Id<Mount>>,
  start: Id<Mount>,
  hops: Int,
) {
  require ids.has(start) and snapshots.is_closed(ids)
  claim snapshots.has_all_within(ids, start, hops)

  if hops > 0 { chains_stay_inside(snapshots, ids, start, hops - 1) }
}

// Ranks never fall along a chain, and every master of the first mount ranks before its group.
proof fn never_leads_to_master(snapshots: Snapshots, slave: Mount) {
  require snapshots.holds(slave)
  claim every mount: Mount {
    if snapshots.leads_to(slave, mount) and mount.peer_group is some(group) {
      slave.slave_of != group and not snapshots.has_master(slave, group)
    }
  }

  prove every hops: Hops { snapshots.reaches_rank_later(slave, hops.count) } by {
    ranks_never_fall(snapshots, slave, hops.count)
  }

  prove every hops: Hops { snapshots.masters_rank_earlier(slave, hops.count) } by {
    masters_come_first(snapshots, slave, hops.count)
  }
}

spec fn Snapshots.ranks_before(self, first: GroupNumber, second: GroupNumber) -> Bool {
  @group_ranks.get(first) is some(above)
    and @group_ranks.get(second) is some(below)
    and above < below
}

spec fn Snapshots.reaches_rank_later(self, slave: Mount, hops: Int) -> Bool {
  every mount: Mount {
    if @leads_within(slave, mount, hops) and mount.peer_group is some(group) {
      slave.peer_group is some(own) and (own == group or @ranks_before(own, group))
    }
  }
}

proof fn ranks_never_fall(snapshots: Snapshots, slave: Mount, hops: Int) {
  require snapshots.holds(slave)
  claim snapshots.reaches_rank_later(slave, hops)

  if hops > 0 { ranks_never_fall(snapshots, slave, hops - 1) }
}

spec fn Snapshots.masters_rank_earlier(self, slave: Mount, hops: Int) -> Bool {
  every master: GroupNumber {
    if @has_master_within(slave, master, hops) and slave.peer_group is some(own) {
      @ranks_before(master, own)
    }
  }
}

proof fn masters_come_first(snapshots: Snapshots, slave: Mount, hops: Int) {
  require snapshots.holds(slave)
  claim snapshots.masters_rank_earlier(slave, hops)

  if hops > 0 { masters_come_first(snapshots, slave, hops - 1) }
}
