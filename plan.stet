// Planning the unmount of whole trees.

part of unmount

// One mount to unmount, and the other copies that go with it.
pub data Step { mount: Mount, other_copies: List<Mount> }

Step is Shown {
  fn text(self) -> Text {
    var text = "unmount {@mount}"
    for other in @other_copies { text.add("\n  also {other}") }
    text
  }
}

// The steps, in the order to take them.
pub data Plan { steps: List<Step> }

Plan is Shown {
  fn text(self) -> Text { @steps.map(step => "{step}").join("\n") }
}

// Plans the unmount of these mounts and all that are under them, which are the *wanted* mounts. It
// refuses if no order of steps would remove them all.
pub fn Snapshots.plan(self, names: [MountName]) -> Plan fails UnknownMount | Refusal {
  wanted = @trees_of(@ids_of(names))
  var gone = Set<Id<Mount>>()
  steps = @take_steps(wanted, edit gone)
  if not gone.has_all(wanted) { fail @refuse_plan(wanted, gone) }
  Plan { steps }
}

fn Snapshots.ids_of(self, names: [MountName]) -> List<Id<Mount>> fails UnknownMount {
  var ids = List<Id<Mount>>()
  for (namespace, id) in names { ids.push(@id_of(namespace, id)) }
  ids
}

// Returns these mounts, their children, and so on to any depth.
fn Snapshots.trees_of(self, tops: [Id<Mount>]) -> Set<Id<Mount>> {
  var found = List<Id<Mount>>(), seen = Set<Id<Mount>>()
  add_unseen(edit found, edit seen, tops)
  var next = 0
  while next < found.size {
    add_unseen(edit found, edit seen, @children.members_of(found[next]))
    next += 1
  }

  seen
}

// Takes steps until no wanted mount can go, and adds what they remove to `gone`. A step never puts
// anything in the way of another, so a mount that could go can wait in the queue for its turn.
fn Snapshots.take_steps(self, wanted: Set<Id<Mount>>, edit gone: Set<Id<Mount>>) -> List<Step> {
  var waits = Waits { children: @children, peers: @peers, slaves: @slaves }
  var queue = Heap<Turn>(), steps = List<Step>()
  @enqueue(edit queue, wanted, @release(edit waits, @mounts.by_id.ids()))
  while queue.pop(goes_before) is some(turn) {
    if gone.has(turn.mount) { continue }
    copies = @copies_of(turn.mount, edit gone)
    steps.push(@step_of(copies))
    parents = uncover(edit waits.children, copies)
    @enqueue(edit queue, wanted, @release(edit waits, parents))
  }

  steps
}

fn Snapshots.step_of(self, copies: [Id<Mount>]) -> Step {
  Step { mount: @mounts.at(copies[0]), other_copies: copies[1..].map(id => @mounts.at(id)) }
}

// A wanted mount that could go, with what decides its place in the queue. A namespace is given
// by its file name's own bytes, since the text of one that isn't UTF-8 would sort differently.
data Turn { namespace: List<u8>, id: u64, mount: Id<Mount> }

fn goes_before(a: Turn, b: Turn) -> Bool {
  if a.namespace == b.namespace { a.id > b.id } else { a.namespace < b.namespace }
}

fn Snapshots.enqueue(self, edit queue: Heap<Turn>, wanted: Set<Id<Mount>>, ready: [Id<Mount>]) {
  for id in ready {
    if wanted.has(id) { queue.push(@turn_of(id), goes_before) }
  }
}

fn Snapshots.turn_of(self, id: Id<Mount>) -> Turn {
  mount = @mounts.at(id)
  Turn { namespace: system.raw_name_bytes(mount.namespace), id: mount.id, mount: id }
}

// Says why the steps ran out, once they had removed the mounts in `gone`.
fn Snapshots.refuse_plan(self, wanted: Set<Id<Mount>>, gone: Set<Id<Mount>>) -> Refusal {
  affected = @affected_by(wanted)

  // This is the order of the snapshots, so it doesn't depend on the order of the caller's list.
  ids = @mounts.by_id.ids().filter(id => affected.has(id))

  // The causes are what would be in the way even if every affected mount could be removed.
  causes = ids.filter_map(id => @blocker_at(id, affected))
  if not causes.is_empty() { return Refusal { blockers: causes } }
  Refusal { blockers: ids.filter_map(id => @blocker_at(id, gone)) }
}

// Returns the wanted mounts, and every copy that a propagation chain leads to from one.
fn Snapshots.affected_by(self, wanted: Set<Id<Mount>>) -> Set<Id<Mount>> {
  var affected = Set<Id<Mount>>()
  for id in wanted {
    if not affected.has(id) { _ = @copies_of(id, edit affected) }
  }

  affected
}
