// Why a reach or a plan is refused. A reach's refusal comes from `busy_or_covered`, and a plan's
// from `refuse_plan`. Both get each of their blockers from `blocker_at`.

part of unmount

// A copy that can't be unmounted, because `mount.is_busy`, or it has child mounts, or it's buried,
// or for more than one of those reasons.
pub data Blocker {
  mount: Mount,
  covered_by: List<Mount>,
  // Only a plan's refusal sets this. It's shared, since one mount may bury any number of others.
  buried_by: Frozen<Mount>? = none,
}

Blocker is Shown {
  fn text(self) -> Text {
    var reasons = List<Text>()
    if @mount.is_busy { reasons.push("busy") }
    if not @covered_by.is_empty() {
      reasons.push("covered by {@covered_by.map(child => "{child.label()}").join(", ")}")
    }

    if @buried_by is some(burier) { reasons.push("buried by {burier.value.label()}") }
    "{@mount} is {reasons.join(", and ")}"
  }
}

// Every copy that stands in the way of an unmount. As text, it has a line for each.
pub data Refusal { blockers: List<Blocker> }

Refusal is Shown {
  fn text(self) -> Text { @blockers.map(blocker => "{blocker}").join("\n") }
}

// Says why the steps ran out, once they had removed the mounts in `gone`. Only proofs need to know
// the names and the steps.
fn Snapshots.refuse_plan(
  self,
  wanted: Set<Id<Mount>>,
  gone: Set<Id<Mount>>,
  names: ProofOnly<[MountName]>,
  steps: ProofOnly<[Step]>,
) -> Refusal {
  proved require @are_wanted(names, wanted) and @are_removed(steps, gone)
  proved require @can_follow(names, steps)
    and @runs_out(names, steps)
    and @leaves_wanted(names, steps)
  claim result.blockers.size >= 1
  claim if @has_cause(names) {
    @names_causes(names, result)
  } else {
    @names_stuck(names, steps, result)
  }

  affected = @affected_by(wanted)
  prove every mount: Mount { @is_in(affected, mount) == @is_affected(names, mount) }
  suspects = @in_snapshot_order(affected)
  prove every mount: Mount { @is_among(suspects, mount) == @is_affected(names, mount) }

  // The causes are what would be in the way even if every affected mount could be removed.
  causes = @busy_or_covered(suspects, affected)
  prove @names_causes(names, causes)
  prove @has_cause(names) == (causes.blockers.first() is not none)
  if not causes.blockers.is_empty() { return causes }

  // With no cause, the steps ran out because mounts are still covered or buried.
  proof children_are_gone(self, steps, gone)
  refusal = @still_stuck(suspects, wanted, gone)
  prove @names_stuck(names, steps, refusal)
  prove every mount: Mount {
    if @is_wanted(names, mount) and not is_removed(steps, mount) { refusal.blockers.size >= 1 }
  } by {
    prove @is_in(wanted, mount) and @is_affected(names, mount)
  }

  refusal
}

// A refusal uses this order, since it doesn't depend on the order of the caller's list.
fn Snapshots.in_snapshot_order(self, ids: Set<Id<Mount>>) -> List<Id<Mount>> {
  claim result.all_distinct(id => id)
  claim every id: Id<Mount> { result.has(id) == (@mounts.has(id) and ids.has(id)) }

  @mounts.by_id.ids().filter(id => ids.has(id))
}

// Names the suspects that would be busy or covered once the mounts in `gone` had been removed. This
// is all that a reach refuses for.
fn Snapshots.busy_or_covered(self, suspects: [Id<Mount>], gone: Set<Id<Mount>>) -> Refusal {
  proved require suspects.all_distinct(id => id) and every id in suspects { @mounts.has(id) }
  claim @blames(result, mount => @is_among(suspects, mount), other => not @is_in(gone, other))
  claim result.names_no_burier()

  Refusal { blockers: suspects.filter_map(id => @blocker_at(id, gone)) }
}

// Names those, and also the wanted suspects that would be left and still buried.
fn Snapshots.still_stuck(
  self,
  suspects: [Id<Mount>],
  wanted: Set<Id<Mount>>,
  gone: Set<Id<Mount>>,
) -> Refusal {
  proved require suspects.all_distinct(id => id) and every id in suspects { @mounts.has(id) }
  proved require @has_all_children(gone) and every id in wanted { suspects.has(id) }
  claim @blames(result, mount => @is_among(suspects, mount), other => not @is_in(gone, other))
  claim every mount: Mount {
    result.calls_buried(mount) == (@is_in(wanted, mount) and @is_left_buried(gone, mount))
  }

  buriers = @buriers_of(wanted, gone)
  var blockers = List<Blocker>()
  for at, id in suspects {
    invariant blockers.all_distinct(blocker => blocker.mount)
    invariant every blocker in blockers {
      @find(blocker.mount) is some(done)
        and suspects[..at].has(done)
        and blocker.buried_by == buriers.get(done)
        and @explains(blocker, other => not @is_in(gone, other))
    }

    invariant every done in suspects[..at] {
      if buriers.has(done) or @is_blocked(@mounts.at(done), other => not @is_in(gone, other)) {
        any blocker in blockers { blocker.mount == @mounts.at(done) }
      }
    }

    if @blocker_at(id, gone, buriers.get(id)) is some(blocker) { blockers.push(blocker) }
  }

  Refusal { blockers }
}

// Gives all the reasons why a mount couldn't be removed once the mounts in `gone` had been. Returns
// none if it's idle, has no children left and is given no burier.
fn Snapshots.blocker_at(
  self,
  id: Id<Mount>,
  gone: Set<Id<Mount>>,
  buried_by: Frozen<Mount>? = none,
) -> Blocker? {
  require @mounts.has(id)
  proved require if buried_by is some(burier) {
    @buries(burier.value, @mounts.at(id)) and not @is_in(gone, burier.value)
  }

  claim if result is some(blocker) {
    blocker.mount == @mounts.at(id)
      and blocker.buried_by == buried_by
      and @explains(blocker, other => not @is_in(gone, other))
  } else {
    buried_by is none and not @is_blocked(@mounts.at(id), child => not @is_in(gone, child))
  }

  mount = @mounts.at(id)
  children = @children.members_of(id)
  prove every child: Mount {
    if @covers(child, mount) {
      @mounts.find((child.namespace, child.id)) is some(child_id)
        and @children.owner_of(child_id) == id
        and children.has(child_id)
    }
  }

  left = children.filter(child => not gone.has(child))
  if not mount.is_busy and left.is_empty() and buried_by is none { return none }
  prove every child in left {
    @covers(@mounts.at(child), mount) and not @is_in(gone, @mounts.at(child))
  }

  prove left.is_empty() or left.has(left[0])
  Blocker { mount, covered_by: left.map(child => @mounts.at(child)), buried_by }
}

// True if each of the map's mounts is buried by the one that it's paired with, which isn't gone.
spec fn Snapshots.are_buriers(
  self,
  gone: Set<Id<Mount>>,
  buriers: Map<Id<Mount>, Frozen<Mount>>,
) -> Bool {
  every id: Id<Mount> {
    if buriers.get(id) is some(burier) {
      @mounts.get(id) is some(mount)
        and @buries(burier.value, mount)
        and not @is_in(gone, burier.value)
    }
  }
}

// Returns each wanted mount that's left and still buried, with one mount that still buries it.
fn Snapshots.buriers_of(
  self,
  wanted: Set<Id<Mount>>,
  gone: Set<Id<Mount>>,
) -> Map<Id<Mount>, Frozen<Mount>> {
  proved require @has_all_children(gone) and every id in wanted { @mounts.has(id) }
  claim @are_buriers(gone, result)
  claim every id: Id<Mount> {
    result.has(id) == (wanted.has(id) and not gone.has(id) and @is_buried_after(gone, id))
  }

  lineage = @with_ancestors(wanted)
  var buriers = @uppers_of(lineage, gone)
  @pass_down(edit buriers, proof_only(gone))
  prove every id in lineage {
    if not gone.has(id) and @is_buried_after(gone, id) { buriers.has(id) }
  } by {
    buried_has_burier(self, gone, lineage, buriers, id)
  }

  buriers.retain((id, _) => wanted.has(id) and not gone.has(id))
  buriers
}

// Pairs each of these mounts that's left with the nearest that's left over it, if there is one.
fn Snapshots.uppers_of(
  self,
  lineage: Set<Id<Mount>>,
  gone: Set<Id<Mount>>,
) -> Map<Id<Mount>, Frozen<Mount>> {
  proved require every id in lineage { @mounts.has(id) }
  claim @are_buriers(gone, result)
  claim every id in lineage {
    if not gone.has(id) and @has_upper(gone, id) { result.has(id) }
  }

  left = @bearing_on(lineage).filter(id => not gone.has(id))
  overlaps = @overlaps_among(left)
  var buriers = Map<Id<Mount>, Frozen<Mount>>()
  for at, id in left {
    invariant every done in left[..at] { overlaps.over.owner_of(done) is none or buriers.has(done) }

    upper = overlaps.over.owner_of(id) else continue
    prove @is_over(upper, id) and left.has(upper)
    proof buries_here_or_above(self, @mounts.at(upper), id)
    buriers[id] = Frozen.of(@mounts.at(upper))
  }

  prove every id in lineage {
    if not gone.has(id) and @has_upper(gone, id) {
      left.has(id) and overlaps.over.owner_of(id) is not none
    }
  } by {
    prove left.has(id) and @has_links(left, overlaps, id)
  }

  buriers
}

// Gives each mount's burier to its children, to any depth, unless they have one of their own.
fn Snapshots.pass_down(
  self,
  edit buriers: Map<Id<Mount>, Frozen<Mount>>,
  gone: ProofOnly<Set<Id<Mount>>>,
) {
  proved require @are_buriers(gone, buriers)
  claim never panics
  claim terminates
  claim @are_buriers(gone, buriers)
  claim every id: Id<Mount> {
    if (old buriers).has(id) or (@children.owner_of(id) is some(parent) and buriers.has(parent)) {
      buriers.has(id)
    }
  }

  var next = 0
  while next < buriers.size {
    decreases @mounts.by_id.size() - next
    invariant next <= buriers.size and @are_buriers(gone, buriers)
    invariant every id: Id<Mount> {
      if (old buriers).has(id) { buriers.has(id) }
    }

    invariant every i in 0..next {
      every child: Id<Mount> {
        if @children.owner_of(child) == buriers.key_at(i) { buriers.has(child) }
      }
    }

    proof no_more_ids_than_mounts(self, buriers.keys())
    parent = buriers.key_at(next)
    burier = buriers.value_at(next)
    next += 1
    prove every child in @children.members_of(parent) {
      @mounts.has(child) and @buries(burier.value, @mounts.at(child))
    } by {
      buries_here_or_above(self, burier.value, child)
    }

    add_missing(edit buriers, @children.members_of(parent), burier)
  }
}

fn add_missing(
  edit buriers: Map<Id<Mount>, Frozen<Mount>>,
  ids: [Id<Mount>],
  burier: Frozen<Mount>,
) {
  claim buriers.size >= old buriers.size
  claim every i in 0..old buriers.size { buriers.key_at(i) == (old buriers).key_at(i) }
  claim every id: Id<Mount> {
    buriers.get(id)
      == if ids.has(id) and not (old buriers).has(id) {
        some(burier)
      } else {
        (old buriers).get(id)
      }
  }

  for id in ids {
    if not buriers.has(id) { buriers[id] = burier }
  }
}
