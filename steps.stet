// Taking a plan's steps, for as long as any wanted mount can go.
//
// A step never puts anything in the way of another, so a mount that could go can wait in the queue
// for its turn. One that's buried when its turn comes is queued again once it no longer is.

part of unmount

// The steps so far, and what's known of the mounts that they leave.
type Progress {
  steps: List<Step> = [],
  gone: Set<Id<Mount>> = Set(),
  waits: Waits,
  burials: Burials,
  queue: Heap<Turn>,
}

// Takes steps until no wanted mount can go. Returns them, and the mounts that they remove.
fn Snapshots.take_steps(self, wanted: Set<Id<Mount>>) -> (List<Step>, Set<Id<Mount>>) {
  proved require every id in wanted { @mounts.has(id) }
  claim never panics
  claim terminates
  claim @are_right_steps(wanted, result.0) and @are_removed(result.0, result.1)
  claim every mount: Mount {
    if @is_in(wanted, mount) { not @could_go(result.0, mount) }
  }

  var progress = @before_any_step(wanted)
  while @next_to_go(edit progress, proof_only(wanted)) is some(id) {
    decreases @mounts.by_id.size() - progress.gone.size
    invariant @is_up_to_date(wanted, progress) and progress.forgets_none(wanted, [])

    proof no_more_ids_than_mounts(self, progress.gone.keys())
    @take_step(edit progress, wanted, id)
  }

  (progress.steps, progress.gone)
}

fn Snapshots.before_any_step(self, wanted: Set<Id<Mount>>) -> Progress {
  proved require every id in wanted { @mounts.has(id) }
  claim @is_up_to_date(wanted, result) and result.forgets_none(wanted, [])

  var waits = Waits { children: @children, peers: @peers, slaves: @slaves }
  burials = @burials_of(wanted)
  var queue = Heap<Turn>()
  @enqueue(edit queue, wanted, @release(edit waits, @mounts.by_id.ids()))
  Progress { waits, burials, queue }
}

// Takes the first mount that's neither gone nor buried off the queue. This, `take_step` and
// `enqueue` are inline, since they run for every step.
inline fn Snapshots.next_to_go(
  self,
  edit progress: Progress,
  wanted: ProofOnly<Set<Id<Mount>>>,
) -> Id<Mount>? {
  proved require @is_up_to_date(wanted, progress) and progress.forgets_none(wanted, [])
  claim never panics
  claim terminates
  claim identical(progress, Progress { ..old progress, queue: progress.queue })
  claim @is_up_to_date(wanted, progress)
  claim if result is some(id) {
    @is_next(wanted, progress.steps, id) and progress.forgets_none(wanted, [id])
  } else {
    every mount: Mount {
      if @is_in(wanted, mount) { not @could_go(progress.steps, mount) }
    }
  }

  proof could_go_unless_waiting(self, wanted, progress)
  while progress.queue.pop(goes_before) is some(turn) {
    decreases progress.queue.size
    invariant identical(progress, Progress { ..old progress, queue: progress.queue })
    invariant @is_queue_of_ready(wanted, progress) and progress.forgets_none(wanted, [])

    if progress.gone.has(turn.mount) or progress.burials.has(turn.mount) { continue }
    prove @is_turn(turn)
    prove every it in progress.queue.items() { not goes_before(it, turn) }
    return turn.mount
  }

  none
}

// Unmounts this mount, and queues the wanted mounts that it digs out or makes ready.
inline fn Snapshots.take_step(
  self,
  edit progress: Progress,
  wanted: Set<Id<Mount>>,
  id: Id<Mount>,
) {
  proved require @is_up_to_date(wanted, progress) and progress.forgets_none(wanted, [id])
  proved require @is_next(wanted, progress.steps, id)
  claim @is_up_to_date(wanted, progress) and progress.forgets_none(wanted, [])
  claim progress.gone.size > old progress.gone.size

  spec before = progress
  proof reach_is_ready(self, wanted, progress, id)
  copies = @add_step(edit progress.steps, edit progress.gone, id)
  proof one_more_in_order(self, wanted, before.steps, progress.steps[progress.steps.size - 1])
  prove every it in copies { progress.waits.ready.has(it) }

  unburied = @unbury(edit progress.burials, progress.gone, copies, proof_only(before.gone))
  requeued = unburied.filter(it => progress.waits.ready.has(it))
  prove every it in unburied { requeued.has(it) or not progress.waits.ready.has(it) }
  @enqueue(edit progress.queue, wanted, requeued)
  prove progress.forgets_none(wanted, [])

  @enqueue(edit progress.queue, wanted, @note_removal(edit progress.waits, copies))
}

// Adds the step that unmounts this mount, and returns the copies that it removes.
fn Snapshots.add_step(
  self,
  edit steps: List<Step>,
  edit gone: Set<Id<Mount>>,
  id: Id<Mount>,
) -> List<Id<Mount>> {
  require @mounts.has(id)
  proved require @are_steps(steps)
    and @are_removed(steps, gone)
    and @could_go(steps, @mounts.at(id))
  claim @are_steps(steps) and @are_removed(steps, gone)
  claim steps.last() is some(step) and steps == old steps + [step] and step.mount == @mounts.at(id)
  claim gone.has(id) and gone.size > old gone.size
  claim every other: Id<Mount> {
    gone.has(other) == ((old gone).has(other) or result.has(other))
  }

  claim every other in result {
    @mounts.has(other) and @leads_to(@mounts.at(id), @mounts.at(other))
  }

  copies = @copies_of(id, edit gone)
  step = @step_of(copies)
  steps.push(step)
  copies
}

fn Snapshots.step_of(self, copies: [Id<Mount>]) -> Step {
  proved require copies.size >= 1
    and copies.all_distinct(id => id)
    and every id in copies { @mounts.has(id) }
  claim result.mount == @mounts.at(copies[0]) and @removes_just(result, copies)

  Step { mount: @mounts.at(copies[0]), other_copies: copies[1..].map(id => @mounts.at(id)) }
}
