// Which mounts could go next, as a plan's steps remove others.
//
// A mount is *free* if it's idle and has no children left, and *ready* if all the copies in its
// reach are free. Searching each reach again after each step would take quadratic time. So these
// are copies of the snapshots' links, and each link is removed once, when the wait for it ends.

part of unmount

type Waits {
  // A mount waits for its children to be removed.
  children: Groups<Mount, Mount>,
  // A group waits for its members to be free, and for its slaves to be ready.
  peers: Groups<Group, Mount>,
  slaves: Groups<Group, Mount>,
  ready: Set<Id<Mount>> = Set(),
}

// Takes these mounts off their parents, and returns those parents.
fn uncover(edit children: Groups<Mount, Mount>, removed: [Id<Mount>]) -> List<Id<Mount>> {
  var parents = List<Id<Mount>>()
  for id in removed {
    if children.remove_member(id) is some(parent) { parents.push(parent) }
  }

  parents
}

// Ends the waits for any of these mounts that are now free, and returns the mounts that become
// ready.
fn Snapshots.release(self, edit waits: Waits, ids: [Id<Mount>]) -> List<Id<Mount>> {
  var found = List<Id<Mount>>()
  for id in ids {
    if @mounts.at(id).is_busy or not waits.children.members_of(id).is_empty() { continue }
    if @peers.owner_of(id) is none { add_unseen(edit found, edit waits.ready, [id]) }
    if waits.peers.remove_member(id) is some(group) {
      @release_group(edit waits, edit found, group)
    }
  }

  // A slave that's ready may be the last thing that its master was waiting for.
  var next = 0
  while next < found.size {
    slave = found[next]
    next += 1
    if waits.slaves.remove_member(slave) is some(master) {
      @release_group(edit waits, edit found, master)
    }
  }

  found
}

// Peers have the same reach, so they all become ready when their group's last wait ends.
fn Snapshots.release_group(self, edit waits: Waits, edit found: List<Id<Mount>>, group: Id<Group>) {
  if waits.is_over(group) {
    add_unseen(edit found, edit waits.ready, @peers.members_of(group))
  }
}

fn Waits.is_over(self, group: Id<Group>) -> Bool {
  @peers.members_of(group).is_empty() and @slaves.members_of(group).is_empty()
}
