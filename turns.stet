// The queue of wanted mounts that could go, which decides the order of a plan's steps.

part of unmount

// A wanted mount that could go, with what decides its place in the queue. A namespace is given
// by its file name's own bytes, since the text of one that isn't UTF-8 would sort differently.
data Turn { namespace: List<u8>, id: u64, mount: Id<Mount> }

fn goes_before(a: Turn, b: Turn) -> Bool {
  if a.namespace == b.namespace { a.id > b.id } else { a.namespace < b.namespace }
}

spec fn Snapshots.is_turn(self, turn: Turn) -> Bool {
  @mounts.get(turn.mount) is some(mount)
    and turn.namespace == system.raw_name_bytes(mount.namespace)
    and turn.id == mount.id
}

spec fn Snapshots.is_queue(self, turns: [Turn]) -> Bool {
  is_heap(turns, goes_before) and every turn in turns { @is_turn(turn) }
}

spec fn is_queued(turns: [Turn], id: Id<Mount>) -> Bool {
  any turn in turns { turn.mount == id }
}

inline fn Snapshots.enqueue(
  self,
  edit queue: Heap<Turn>,
  wanted: Set<Id<Mount>>,
  ready: [Id<Mount>],
) {
  proved require @is_queue(queue.items()) and every id in ready { @mounts.has(id) }
  claim @is_queue(queue.items())
  claim every turn in queue.items() {
    (old queue).items().has(turn) or (ready.has(turn.mount) and wanted.has(turn.mount))
  }

  claim every turn in (old queue).items() { queue.items().has(turn) }
  claim every id in ready {
    if wanted.has(id) { is_queued(queue.items(), id) }
  }

  for at, id in ready {
    invariant @is_queue(queue.items())
    invariant every turn in queue.items() {
      (old queue).items().has(turn) or (ready.has(turn.mount) and wanted.has(turn.mount))
    }

    invariant every turn in (old queue).items() { queue.items().has(turn) }
    invariant every done in ready[..at] {
      if wanted.has(done) { is_queued(queue.items(), done) }
    }

    if wanted.has(id) { queue.push(@turn_of(id), goes_before) }
  }
}

fn Snapshots.turn_of(self, id: Id<Mount>) -> Turn {
  mount = @mounts.at(id)
  Turn { namespace: system.raw_name_bytes(mount.namespace), id: mount.id, mount: id }
}
