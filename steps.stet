// Taking a plan's steps, for as long as any wanted mount can go.

part of unmount

// Takes steps until no wanted mount can go, and adds what they remove to `gone`. A step never puts
// anything in the way of another, so a mount that could go can wait in the queue for its turn. One
// that's buried when its turn comes is queued again once it no longer is.
fn Snapshots.take_steps(self, wanted: Set<Id<Mount>>, edit gone: Set<Id<Mount>>) -> List<Step> {
  proved require gone.is_empty() and every id in wanted { @mounts.has(id) }
  claim never panics
  claim terminates
  claim @are_steps(result) and @are_removed(result, gone)
  claim every step in result { @is_in(wanted, step.mount) }
  claim @are_in_order(result, mount => @is_in(wanted, mount))
  claim every mount: Mount {
    if @is_in(wanted, mount) { not @could_go(result, mount) }
  }

  var waits = Waits { children: @children, peers: @peers, slaves: @slaves }
  var burials = @burials_of(wanted)
  var queue = Heap<Turn>(), steps = List<Step>()
  @enqueue(edit queue, wanted, @release(edit waits, @mounts.by_id.ids()))
  while queue.pop(goes_before) is some(turn) {
    decreases (@mounts.by_id.size() - gone.size, queue.size)
    invariant @are_steps(steps) and @are_removed(steps, gone) and @are_waits_after(gone, waits)
    invariant @are_burials_after(gone, burials) and every id in wanted { burials.lineage.has(id) }
    invariant every id in gone { @mounts.has(id) }
    invariant @is_queue(queue.items()) and @are_in_order(steps, mount => @is_in(wanted, mount))
    invariant every step in steps { @is_in(wanted, step.mount) }
    invariant every it in queue.items() {
      @mounts.has(it.mount) and wanted.has(it.mount) and waits.ready.has(it.mount)
    }

    invariant every id: Id<Mount> {
      if wanted.has(id) and waits.ready.has(id) {
        gone.has(id) or burials.has(id) or is_queued(queue.items(), id)
      }
    }

    proof pigeonhole_in_range(
      gone.keys(),
      id => @mounts.by_id.position_of(id),
      0,
      @mounts.by_id.size(),
    )
    if gone.has(turn.mount) or burials.has(turn.mount) { continue }
    proof could_go_unless_waiting(self, steps, gone, waits, burials, turn.mount)
    prove @is_turn(turn)
    prove every it in queue.items() { not goes_before(it, turn) }
    prove every id: Id<Mount> {
      if @mounts.get(id) is some(mount) and wanted.has(id) and @could_go(steps, mount) {
        not has_priority(mount, @mounts.at(turn.mount))
      }
    } by {
      could_go_unless_waiting(self, steps, gone, waits, burials, id)
    }

    spec earlier = steps
    spec gone_before = gone
    proof ready_is_closed(self, waits)
    proof reach_stays_inside(self, waits.ready, @mounts.at(turn.mount))
    copies = @add_step(edit steps, edit gone, turn.mount)
    proof one_more_in_order(self, wanted, earlier, steps[steps.size - 1])
    unburied = @unbury(edit burials, gone, copies, proof_only(gone_before))
    requeued = unburied.filter(id => waits.ready.has(id))
    prove every id in unburied { requeued.has(id) or not waits.ready.has(id) }
    @enqueue(edit queue, wanted, requeued)
    prove every id: Id<Mount> {
      if wanted.has(id) and waits.ready.has(id) {
        gone.has(id) or burials.has(id) or is_queued(queue.items(), id)
      }
    }

    @enqueue(edit queue, wanted, @note_removal(edit waits, copies))
  }

  prove every id: Id<Mount> {
    if @mounts.has(id) and wanted.has(id) { not @could_go(steps, @mounts.at(id)) }
  } by {
    could_go_unless_waiting(self, steps, gone, waits, burials, id)
  }

  steps
}

// Adds the step that unmounts this mount, and returns the copies that it removes.
fn Snapshots.add_step(
  self,
  edit steps: List<Step>,
  edit gone: Set<Id<Mount>>,
  id: Id<Mount>,
) -> List<Id<Mount>> {
  require @mounts.has(id)
  proved require @are_steps(steps)
    and @are_removed(steps, gone)
    and @could_go(steps, @mounts.at(id))
  claim @are_steps(steps) and @are_removed(steps, gone)
  claim steps.last() is some(step) and steps == old steps + [step] and step.mount == @mounts.at(id)
  claim gone.has(id) and gone.size > old gone.size
  claim every other: Id<Mount> {
    gone.has(other) == ((old gone).has(other) or result.has(other))
  }

  claim every other in result {
    @mounts.has(other) and @leads_to(@mounts.at(id), @mounts.at(other))
  }

  copies = @copies_of(id, edit gone)
  step = @step_of(copies)
  steps.push(step)
  copies
}

fn Snapshots.step_of(self, copies: [Id<Mount>]) -> Step {
  proved require copies.size >= 1
    and copies.all_distinct(id => id)
    and every id in copies { @mounts.has(id) }
  claim result.mount == @mounts.at(copies[0]) and @removes_just(result, copies)

  Step { mount: @mounts.at(copies[0]), other_copies: copies[1..].map(id => @mounts.at(id)) }
}
