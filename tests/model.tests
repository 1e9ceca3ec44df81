// Compares the package with a slow model that's written from SPEC.md, and shares none of its code.

import ../snapshot { BadLine, Mount, NoMounts, Problem, parse_snapshot }
import ../unmount { Refusal, Snapshots }

// With so few values, generated mounts often share a group or a parent.
type Namespace = host | web
type SmallId = u8 where it <= 7
type SmallGroup = u8 where 1 <= it <= 4

data Line {
  namespace: Namespace,
  id: SmallId,
  parent: SmallId?,
  group: SmallGroup?,
  master: SmallGroup?,
  is_busy: Bool,
}

type Lines = List<Line> where it.size <= 12

fn dash_or(number: u8?) -> Text {
  if number is some(n) { "{n}" } else { "-" }
}

fn Line.written(self) -> Text {
  state = if @is_busy { "busy" } else { "idle" }
  "{@id} {dash_or(@parent)} /m {dash_or(@group)} {dash_or(@master)} {state}"
}

fn Line.name(self) -> Text { "{@namespace.name}:{@id}" }
fn name_of(mount: Mount) -> Text { "{mount.namespace}:{mount.id}" }

// A namespace with no lines is left out, after checking that its snapshot would be refused.
fn build(lines: [Line]) -> Snapshots {
  Snapshots.of(Namespace.all.flat_map(namespace => {
    own = lines.filter(line => line.namespace == namespace)
    contents = own.map(line => line.written()).join("\n")
    if not own.is_empty() { return parse_snapshot(namespace.name, contents) }
    expect parse_snapshot(namespace.name, contents) fails NoMounts(error)
      and error.namespace == namespace.name
    List<Mount>()
  }))
}

fn is_peer(a: Line, b: Line) -> Bool { a.group is not none and a.group == b.group }

fn is_slave(slave: Line, master: Line) -> Bool {
  master.group is not none and slave.master == master.group
}

fn is_child(child: Line, parent: Line) -> Bool {
  child.namespace == parent.namespace and child.parent == parent.id
}

// The lines that one or more steps lead to from `start`.
fn after_steps(lines: [Line], start: Line, is_step: fn(Line, Line) -> Bool) -> List<Line> {
  var found = List<Line>()
  for _ in lines {
    found = lines.filter(to => is_step(start, to) or found.any(from => is_step(from, to)))
  }

  found
}

// Every error that would be true of these lines.
fn faults_of(lines: [Line]) -> List<BadLine> {
  var faults = List<BadLine>()
  for at, line in lines {
    earlier = lines[..at].filter(other => other.namespace == line.namespace)
    ancestors = after_steps(lines, line, (from, to) => is_child(from, to))
    masters = after_steps(lines, line, (from, to) => is_slave(from, to))

    var problems = List<Problem>()
    if line.parent == line.id { problems.push(:own_parent) }
    if earlier.any(other => other.id == line.id) { problems.push(:duplicate_id) }
    if ancestors.has(line) and line.parent != line.id { problems.push(:parent_loop) }
    if masters.has(line) { problems.push(:master_loop) }
    for problem in problems {
      faults.push(BadLine {
        namespace: line.namespace.name,
        line_number: earlier.size + 1,
        problem,
      })
    }
  }

  faults
}

// Returns true if the lines are valid. Otherwise it checks that they're refused for a true reason.
fn check_validity(lines: [Line]) -> Bool {
  faults = faults_of(lines)
  if faults.is_empty() { return true }
  expect build(lines) fails BadLine(error) and faults.has(error)
  false
}

fn model_reach(lines: [Line], asked: Line) -> List<Line> {
  others = after_steps(lines, asked, (from, to) => is_peer(from, to) or is_slave(to, from))
  lines.filter(line => line == asked or others.has(line))
}

fn expect_same_answers(lines: [Line]) {
  snapshots = build(lines)
  for asked in lines {
    copies = model_reach(lines, asked)
    in_use = copies.filter(line => line.is_busy or lines.any(child => is_child(child, line)))
    reach = snapshots.reach(asked.namespace.name, asked.id) catch Refusal(refusal) {
      expect not in_use.is_empty()
      expect refusal.blockers.map(blocker => name_of(blocker.mount)).sorted()
        == in_use.map(line => line.name()).sorted()
      for blocker in refusal.blockers {
        children = lines.filter(child => in_use.any(parent => {
          parent.name() == name_of(blocker.mount) and is_child(child, parent)
        }))

        expect blocker.covered_by.map(name_of).sorted()
          == children.map(line => line.name()).sorted()
      }

      continue
    }

    expect in_use.is_empty()
    expect reach.map(name_of).sorted() == copies.map(line => line.name()).sorted()
  }
}

// Keeps each line that leaves the snapshots valid, and checks that each other one is refused.
fn keep_valid(lines: [Line]) -> List<Line> {
  var kept = List<Line>()
  for line in lines {
    kept.push(line)
    if not check_validity(kept) { _ = kept.pop() }
  }

  kept
}

test "reaches, refusals and errors agree with the model" (lines: Lines) {
  expect_same_answers(keep_valid(lines))
}

test "snapshots with several faults are refused for one of them" (lines: Lines) {
  if check_validity(lines) { expect_same_answers(lines) }
}

// Generated lines seldom form a long loop, or one with a tail.
test "every arrangement of four mounts' parents, or of their masters, agrees with the model" {
  is_by_parent = each(true, false)
  var lines = List<Line>()
  for id in 1..=4 {
    target = SmallGroup.of(each(0..=4))
    lines.push(Line {
      namespace: :host,
      id: SmallId(id),
      parent: if is_by_parent { target.map(n => SmallId(n)) } else { none },
      group: SmallGroup(id),
      master: if is_by_parent { none } else { target },
      is_busy: false,
    })
  }

  if check_validity(lines) { expect_same_answers(lines) }
}

// Most generated snapshots have something in the way, so these have nothing.
test "long reaches agree with the model" (lines: Lines) {
  expect_same_answers(keep_valid(lines.map(line => Line { ..line, parent: none, is_busy: false })))
}

test "every arrangement of three mounts in three groups agrees with the model" {
  choices: List<SmallGroup?> = [none, 1, 2, 3]
  var lines = List<Line>()
  for id in 0..3 {
    lines.push(Line {
      namespace: :host,
      id: SmallId(id),
      parent: none,
      group: choices[each(0..4)],
      master: choices[each(0..4)],
      is_busy: false,
    })
  }

  expect_same_answers(keep_valid(lines))
}
