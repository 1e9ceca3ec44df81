// Compares the package with a slow model that's written from SPEC.md, and shares none of its code.

import ../snapshot { BadLine, Mount, parse_snapshot }
import ../unmount { Refusal, Snapshots }

// With so few values, generated mounts often share a group or a parent.
type Namespace = host | web
type SmallId = u8 where it <= 7
type SmallGroup = u8 where 1 <= it <= 4

data Line {
  namespace: Namespace,
  id: SmallId,
  parent: SmallId?,
  group: SmallGroup?,
  master: SmallGroup?,
  is_busy: Bool,
}

type Lines = List<Line> where it.size <= 12

fn dash_or(number: u8?) -> Text {
  if number is some(n) { "{n}" } else { "-" }
}

fn Line.written(self) -> Text {
  state = if @is_busy { "busy" } else { "idle" }
  "{@id} {dash_or(@parent)} /m {dash_or(@group)} {dash_or(@master)} {state}"
}

fn Line.name(self) -> Text { "{@namespace.name}:{@id}" }
fn name_of(mount: Mount) -> Text { "{mount.namespace}:{mount.id}" }

fn build(lines: [Line]) -> Snapshots {
  Snapshots.of(Namespace.all.flat_map(namespace => {
    own = lines.filter(line => line.namespace == namespace)
    parse_snapshot(namespace.name, own.map(line => line.written()).join("\n"))
  }))
}

fn is_peer(a: Line, b: Line) -> Bool { a.group is not none and a.group == b.group }

fn is_slave(slave: Line, master: Line) -> Bool {
  master.group is not none and slave.master == master.group
}

fn is_child(child: Line, parent: Line) -> Bool {
  child.namespace == parent.namespace and child.parent == parent.id
}

// The lines that one or more steps lead to from `start`.
fn after_steps(lines: [Line], start: Line, is_step: fn(Line, Line) -> Bool) -> List<Line> {
  var found = List<Line>()
  for _ in lines {
    found = lines.filter(to => is_step(start, to) or found.any(from => is_step(from, to)))
  }

  found
}

fn is_valid(lines: [Line]) -> Bool {
  lines.all(line => {
    lines.count(other => other.name() == line.name()) == 1
      and not after_steps(lines, line, (from, to) => is_child(to, from)).has(line)
      and not after_steps(lines, line, (from, to) => is_slave(to, from)).has(line)
  })
}

fn model_reach(lines: [Line], asked: Line) -> List<Line> {
  others = after_steps(lines, asked, (from, to) => is_peer(from, to) or is_slave(to, from))
  lines.filter(line => line == asked or others.has(line))
}

fn expect_same_answers(lines: [Line]) {
  snapshots = build(lines)
  for asked in lines {
    copies = model_reach(lines, asked)
    in_use = copies.filter(line => line.is_busy or lines.any(child => is_child(child, line)))
    reach = snapshots.reach(asked.namespace.name, asked.id) catch Refusal(refusal) {
      expect not in_use.is_empty()
      expect refusal.blockers.map(blocker => name_of(blocker.mount)).sorted()
        == in_use.map(line => line.name()).sorted()
      continue
    }

    expect in_use.is_empty()
    expect reach.map(name_of).sorted() == copies.map(line => line.name()).sorted()
  }
}

// Keeps each line that leaves the snapshots valid, and checks that each other one is refused.
fn keep_valid(lines: [Line]) -> List<Line> {
  var kept = List<Line>()
  for line in lines {
    kept.push(line)
    if not is_valid(kept) {
      expect build(kept) fails BadLine { .. }
      _ = kept.pop()
    }
  }

  kept
}

test "reaches, refusals and errors agree with the model" (lines: Lines) {
  expect_same_answers(keep_valid(lines))
}

// Most generated snapshots have something in the way, so these have nothing.
test "long reaches agree with the model" (lines: Lines) {
  expect_same_answers(keep_valid(lines.map(line => Line { ..line, parent: none, is_busy: false })))
}

test "every arrangement of three mounts in three groups agrees with the model" {
  choices: List<SmallGroup?> = [none, 1, 2, 3]
  var lines = List<Line>()
  for id in 0..3 {
    lines.push(Line {
      namespace: :host,
      id: SmallId(id),
      parent: none,
      group: choices[each(0..4)],
      master: choices[each(0..4)],
      is_busy: false,
    })
  }

  expect_same_answers(keep_valid(lines))
}
