// Planning the unmount of whole trees.

part of unmount

// One mount to unmount, and the other copies that go with it.
pub data Step { mount: Mount, other_copies: List<Mount> }

Step is Shown {
  fn text(self) -> Text {
    var text = "unmount {@mount}"
    for other in @other_copies { text.add("\n  also {other}") }
    text
  }
}

// The steps, in the order to take them.
pub data Plan { steps: List<Step> }

Plan is Shown {
  fn text(self) -> Text { @steps.map(step => "{step}").join("\n") }
}

// Plans the unmount of these mounts and all that are under them, which are the *wanted* mounts. It
// refuses if no order of steps would remove them all.
pub fn Snapshots.plan(self, names: [MountName]) -> Plan fails UnknownMount | Refusal {
  claim never panics
  claim terminates

  // The first unknown mount is named, before any refusal.
  claim (fails UnknownMount(_)) == any name in names { @get(name.0, name.1) is none }
  claim if fails UnknownMount(error) { @is_first_unknown(names, error) }

  // Each step unmounts a wanted mount that isn't still buried, and removes just the copies that are
  // left of its reach. None of those is busy or still covered.
  claim if succeeds { @can_follow(names, result.steps) }

  // Of the wanted mounts that could go, it takes the highest id in the first namespace.
  claim if succeeds {
    @are_in_order(result.steps, mount => @is_wanted(names, mount))
  }

  // Every affected mount is removed once, and no other mount is.
  claim if succeeds {
    every mount: Mount {
      result.steps.count(step => step.removes(mount)) == Int(@is_affected(names, mount))
    }
  }

  // It only refuses if every order of steps would leave a wanted mount.
  claim if fails Refusal(_) {
    every steps: List<Step> {
      if @can_follow(names, steps) { @leaves_wanted(names, steps) }
    }
  }

  // A refusal names at least one mount, and none twice. It names the causes if there are any, and
  // otherwise the mounts that are still covered or buried once the steps have run out.
  claim if fails Refusal(refusal) { refusal.blockers.size >= 1 }
  claim if fails Refusal(refusal) {
    if @has_cause(names) {
      @names_causes(names, refusal)
    } else {
      any steps: List<Step> { @names_stuck(names, steps, refusal) }
    }
  }

  wanted = @wanted_by(names)
  var gone = Set<Id<Mount>>()
  steps = @take_steps(wanted, edit gone)
  if not gone.has_all(wanted) {
    prove @leaves_wanted(names, steps) by {
      prove every id in wanted {
        @is_wanted(names, @mounts.at(id)) and gone.has(id) == is_removed(steps, @mounts.at(id))
      }
    }

    prove every others: List<Step> {
      if @can_follow(names, others) { @leaves_wanted(names, others) }
    } by {
      no_order_gets_further(self, names, steps, gone, others)
    }

    fail @refuse_plan(wanted, gone, proof_only(names), proof_only(steps))
  }

  prove every from: Mount {
    if @is_wanted(names, from) {
      every mount: Mount {
        if @leads_to(from, mount) { is_removed(steps, mount) }
      }
    }
  } by {
    reach_stays_inside(self, gone, from)
  }

  prove every mount: Mount {
    steps.count(step => step.removes(mount)) == Int(@is_affected(names, mount))
  } by {
    removed_once(self, names, steps, mount)
  }

  Plan { steps }
}

fn Snapshots.ids_of(self, names: [MountName]) -> List<Id<Mount>> fails UnknownMount {
  claim if succeeds {
    result.size == names.size and every at, name in names { @mounts.find(name) == result[at] }
  }

  claim if fails error { @is_first_unknown(names, error) }

  var ids = List<Id<Mount>>()
  for at, name in names {
    invariant ids.size == at and every i in 0..at { @mounts.find(names[i]) == ids[i] }

    ids.push(@id_of(name.0, name.1))
  }

  ids
}

// Returns the mounts that are named, their children, and so on to any depth.
fn Snapshots.wanted_by(self, names: [MountName]) -> Set<Id<Mount>> fails UnknownMount {
  claim never panics
  claim terminates
  claim if succeeds {
    @are_wanted(names, result) and every name in names { @get(name.0, name.1) is not none }
  }

  claim if fails error { @is_first_unknown(names, error) }

  tops = @ids_of(names)
  prove every id in tops { @mounts.has(id) and @is_wanted(names, @mounts.at(id)) } by {
    is_wanted_at(self, names, @mounts.at(id), Steps { count: 0 })
  }

  var found = List<Id<Mount>>(), seen = Set<Id<Mount>>()
  add_unseen(edit found, edit seen, tops)
  var next = 0
  while next < found.size {
    decreases @mounts.by_id.size() - next
    invariant next <= found.size and found.all_distinct(id => id)
    invariant every id: Id<Mount> { seen.has(id) == found.has(id) }
    invariant every id in tops { seen.has(id) }
    invariant every id in found { @mounts.has(id) and @is_wanted(names, @mounts.at(id)) }
    invariant every i in 0..next {
      every child: Id<Mount> {
        if @children.owner_of(child) == found[i] { seen.has(child) }
      }
    }

    proof pigeonhole_in_range(found, id => @mounts.by_id.position_of(id), 0, @mounts.by_id.size())
    parent = found[next]
    next += 1
    prove every child in @children.members_of(parent) {
      @mounts.has(child) and @is_wanted(names, @mounts.at(child))
    } by {
      child_is_wanted(self, names, @mounts.at(parent), @mounts.at(child))
    }

    add_unseen(edit found, edit seen, @children.members_of(parent))
  }

  prove every depth: Steps { @has_trees_within(seen, names, depth.count) } by {
    trees_stay_inside(self, seen, names, depth.count)
  }

  seen
}

// Takes steps until no wanted mount can go, and adds what they remove to `gone`. A step never puts
// anything in the way of another, so a mount that could go can wait in the queue for its turn. One
// that's buried when its turn comes is queued again once it no longer is.
fn Snapshots.take_steps(self, wanted: Set<Id<Mount>>, edit gone: Set<Id<Mount>>) -> List<Step> {
  proved require gone.is_empty() and every id in wanted { @mounts.has(id) }
  claim never panics
  claim terminates
  claim @are_steps(result) and @are_removed(result, gone)
  claim every step in result { @is_in(wanted, step.mount) }
  claim @are_in_order(result, mount => @is_in(wanted, mount))
  claim every mount: Mount {
    if @is_in(wanted, mount) { not @could_go(result, mount) }
  }

  var waits = Waits { children: @children, peers: @peers, slaves: @slaves }
  var burials = @burials_of(wanted)
  var queue = Heap<Turn>(), steps = List<Step>()
  @enqueue(edit queue, wanted, @release(edit waits, @mounts.by_id.ids()))
  while queue.pop(goes_before) is some(turn) {
    decreases (@mounts.by_id.size() - gone.size, queue.size)
    invariant @are_steps(steps) and @are_removed(steps, gone) and @are_waits_after(gone, waits)
    invariant @are_burials_after(gone, burials) and every id in wanted { burials.lineage.has(id) }
    invariant every id in gone { @mounts.has(id) }
    invariant @is_queue(queue.items()) and @are_in_order(steps, mount => @is_in(wanted, mount))
    invariant every step in steps { @is_in(wanted, step.mount) }
    invariant every it in queue.items() {
      @mounts.has(it.mount) and wanted.has(it.mount) and waits.ready.has(it.mount)
    }

    invariant every id: Id<Mount> {
      if wanted.has(id) and waits.ready.has(id) {
        gone.has(id) or burials.has(id) or is_queued(queue.items(), id)
      }
    }

    proof pigeonhole_in_range(
      gone.keys(),
      id => @mounts.by_id.position_of(id),
      0,
      @mounts.by_id.size(),
    )
    if gone.has(turn.mount) or burials.has(turn.mount) { continue }
    proof could_go_unless_waiting(self, steps, gone, waits, burials, turn.mount)
    prove @is_turn(turn)
    prove every it in queue.items() { not goes_before(it, turn) }
    prove every id: Id<Mount> {
      if @mounts.get(id) is some(mount) and wanted.has(id) and @could_go(steps, mount) {
        not has_priority(mount, @mounts.at(turn.mount))
      }
    } by {
      could_go_unless_waiting(self, steps, gone, waits, burials, id)
    }

    spec earlier = steps
    spec gone_before = gone
    proof ready_is_closed(self, waits)
    proof reach_stays_inside(self, waits.ready, @mounts.at(turn.mount))
    copies = @add_step(edit steps, edit gone, turn.mount)
    proof one_more_in_order(self, wanted, earlier, steps[steps.size - 1])
    unburied = @unbury(edit burials, gone, copies, proof_only(gone_before))
    requeued = unburied.filter(id => waits.ready.has(id))
    prove every id in unburied { requeued.has(id) or not waits.ready.has(id) }
    @enqueue(edit queue, wanted, requeued)
    prove every id: Id<Mount> {
      if wanted.has(id) and waits.ready.has(id) {
        gone.has(id) or burials.has(id) or is_queued(queue.items(), id)
      }
    }

    @enqueue(edit queue, wanted, @note_removal(edit waits, copies))
  }

  prove every id: Id<Mount> {
    if @mounts.has(id) and wanted.has(id) { not @could_go(steps, @mounts.at(id)) }
  } by {
    could_go_unless_waiting(self, steps, gone, waits, burials, id)
  }

  steps
}

// Adds the step that unmounts this mount, and returns the copies that it removes.
fn Snapshots.add_step(
  self,
  edit steps: List<Step>,
  edit gone: Set<Id<Mount>>,
  id: Id<Mount>,
) -> List<Id<Mount>> {
  require @mounts.has(id)
  proved require @are_steps(steps)
    and @are_removed(steps, gone)
    and @could_go(steps, @mounts.at(id))
  claim @are_steps(steps) and @are_removed(steps, gone)
  claim steps.last() is some(step) and steps == old steps + [step] and step.mount == @mounts.at(id)
  claim gone.has(id) and gone.size > old gone.size
  claim every other: Id<Mount> {
    gone.has(other) == ((old gone).has(other) or result.has(other))
  }

  claim every other in result {
    @mounts.has(other) and @leads_to(@mounts.at(id), @mounts.at(other))
  }

  copies = @copies_of(id, edit gone)
  step = @step_of(copies)
  steps.push(step)
  copies
}

fn Snapshots.step_of(self, copies: [Id<Mount>]) -> Step {
  proved require copies.size >= 1
    and copies.all_distinct(id => id)
    and every id in copies { @mounts.has(id) }
  claim result.mount == @mounts.at(copies[0]) and @removes_just(result, copies)

  Step { mount: @mounts.at(copies[0]), other_copies: copies[1..].map(id => @mounts.at(id)) }
}

// A wanted mount that could go, with what decides its place in the queue. A namespace is given
// by its file name's own bytes, since the text of one that isn't UTF-8 would sort differently.
data Turn { namespace: List<u8>, id: u64, mount: Id<Mount> }

fn goes_before(a: Turn, b: Turn) -> Bool {
  if a.namespace == b.namespace { a.id > b.id } else { a.namespace < b.namespace }
}

spec fn Snapshots.is_turn(self, turn: Turn) -> Bool {
  @mounts.get(turn.mount) is some(mount)
    and turn.namespace == system.raw_name_bytes(mount.namespace)
    and turn.id == mount.id
}

spec fn Snapshots.is_queue(self, turns: [Turn]) -> Bool {
  is_heap(turns, goes_before) and every turn in turns { @is_turn(turn) }
}

spec fn is_queued(turns: [Turn], id: Id<Mount>) -> Bool {
  any turn in turns { turn.mount == id }
}

fn Snapshots.enqueue(self, edit queue: Heap<Turn>, wanted: Set<Id<Mount>>, ready: [Id<Mount>]) {
  proved require @is_queue(queue.items()) and every id in ready { @mounts.has(id) }
  claim @is_queue(queue.items())
  claim every turn in queue.items() {
    (old queue).items().has(turn) or (ready.has(turn.mount) and wanted.has(turn.mount))
  }

  claim every turn in (old queue).items() { queue.items().has(turn) }
  claim every id in ready {
    if wanted.has(id) { is_queued(queue.items(), id) }
  }

  for at, id in ready {
    invariant @is_queue(queue.items())
    invariant every turn in queue.items() {
      (old queue).items().has(turn) or (ready.has(turn.mount) and wanted.has(turn.mount))
    }

    invariant every turn in (old queue).items() { queue.items().has(turn) }
    invariant every done in ready[..at] {
      if wanted.has(done) { is_queued(queue.items(), done) }
    }

    if wanted.has(id) { queue.push(@turn_of(id), goes_before) }
  }
}

fn Snapshots.turn_of(self, id: Id<Mount>) -> Turn {
  mount = @mounts.at(id)
  Turn { namespace: system.raw_name_bytes(mount.namespace), id: mount.id, mount: id }
}

// Returns the wanted mounts, and every copy that a propagation chain leads to from one.
fn Snapshots.affected_by(self, wanted: Set<Id<Mount>>) -> Set<Id<Mount>> {
  proved require every id in wanted { @mounts.has(id) }
  claim every id in wanted { result.has(id) }
  claim every mount: Mount {
    if @is_in(result, mount) {
      any from: Mount { @is_in(wanted, from) and @leads_to(from, mount) }
    }
  }

  claim every from: Mount {
    if @is_in(wanted, from) {
      every mount: Mount {
        if @leads_to(from, mount) { @is_in(result, mount) }
      }
    }
  }

  var affected = Set<Id<Mount>>()
  for id in wanted {
    invariant @is_closed(affected)
    invariant every done: Id<Mount> {
      if wanted.has(done) and not _rest.has(done) { affected.has(done) }
    }

    invariant every mount: Mount {
      if @is_in(affected, mount) {
        any from: Mount { @is_in(wanted, from) and @leads_to(from, mount) }
      }
    }

    prove @is_in(wanted, @mounts.at(id))
    if not affected.has(id) { _ = @copies_of(id, edit affected) }
  }

  prove every from: Mount {
    if @is_in(wanted, from) {
      every mount: Mount {
        if @leads_to(from, mount) { @is_in(affected, mount) }
      }
    }
  } by {
    reach_stays_inside(self, affected, from)
  }

  affected
}
