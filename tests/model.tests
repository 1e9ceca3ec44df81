// Compares the package with a slow model that shares none of its code. The model follows SPEC.md
// for reaches, and README.md for plans, burying and the errors about ids and loops.

import random
import ../snapshot { BadLine, Mount, NoMounts, Problem, parse_snapshot }
import ../unmount { Refusal, Snapshots }
import ./helpers { dash_or, name_of }

// With so few values, generated mounts often share a group or a parent.
type Namespace = host | web
type SmallId = u8 where it <= 7
type SmallGroup = u8 where 1 <= it <= 4

// In byte order, /m- comes between /m and the mount points below it.
table Point | path: Str {
  m         | "/m"
  m_a       | "/m/a"
  m_a_b     | "/m/a/b"
  m_b       | "/m/b"
  m_dash    | "/m-"
  m_slash   | "/m/"
  ma        | "/ma"
  root      | "/"
  slash_m   | "//m"
}

data Line {
  namespace: Namespace,
  id: SmallId,
  parent: SmallId?,
  group: SmallGroup?,
  master: SmallGroup?,
  is_busy: Bool,
  point: Point = :m,
}

type Lines = List<Line> where it.size <= 12

fn Line.written(self) -> Text {
  state = if @is_busy { "busy" } else { "idle" }
  "{@id} {dash_or(@parent)} {@point.path} {dash_or(@group)} {dash_or(@master)} {state}"
}

fn Line.name(self) -> Text { "{@namespace.name}:{@id}" }

// A namespace with no lines is left out, after checking that its snapshot would be refused.
fn build(lines: [Line]) -> Snapshots {
  Snapshots.of(Namespace.all.flat_map(namespace => {
    own = lines.filter(line => line.namespace == namespace)
    contents = own.map(line => line.written()).join("\n")
    if not own.is_empty() { return parse_snapshot(namespace.name, contents) }
    expect parse_snapshot(namespace.name, contents) fails NoMounts(error)
      and error.namespace == namespace.name
    List<Mount>()
  }))
}

fn is_peer(a: Line, b: Line) -> Bool { a.group is not none and a.group == b.group }

fn is_slave(slave: Line, master: Line) -> Bool {
  master.group is not none and slave.master == master.group
}

fn is_child(child: Line, parent: Line) -> Bool {
  child.namespace == parent.namespace and child.parent == parent.id
}

// The lines that one or more hops lead to from `start`.
fn after_hops(lines: [Line], start: Line, is_hop: fn(Line, Line) -> Bool) -> List<Line> {
  var found = List<Line>()
  for _ in lines {
    found = lines.filter(to => is_hop(start, to) or found.any(from => is_hop(from, to)))
  }

  found
}

// Every error that would be true of these lines.
fn faults_of(lines: [Line]) -> List<BadLine> {
  var faults = List<BadLine>()
  for at, line in lines {
    earlier = lines[..at].filter(other => other.namespace == line.namespace)
    ancestors = after_hops(lines, line, (from, to) => is_child(from, to))
    masters = after_hops(lines, line, (from, to) => is_slave(from, to))

    var problems = List<Problem>()
    if line.parent == line.id { problems.push(:own_parent) }
    if earlier.any(other => other.id == line.id) { problems.push(:duplicate_id) }
    if ancestors.has(line) and line.parent != line.id { problems.push(:parent_loop) }
    if masters.has(line) { problems.push(:master_loop) }
    for problem in problems {
      faults.push(BadLine {
        namespace: line.namespace.name,
        line_number: earlier.size + 1,
        problem,
      })
    }
  }

  faults
}

// Returns true if the lines are valid. Otherwise it checks that they're refused for a true reason.
fn check_validity(lines: [Line]) -> Bool {
  faults = faults_of(lines)
  if faults.is_empty() { return true }
  expect build(lines) fails BadLine(error) and faults.has(error)
  false
}

fn model_reach(lines: [Line], asked: Line) -> List<Line> {
  others = after_hops(lines, asked, (from, to) => is_peer(from, to) or is_slave(to, from))
  lines.filter(line => line == asked or others.has(line))
}

fn expect_same_answers(lines: [Line]) {
  snapshots = build(lines)
  for asked in lines {
    copies = model_reach(lines, asked)
    in_use = copies.filter(line => line.is_busy or lines.any(child => is_child(child, line)))
    reach = snapshots.reach(asked.namespace.name, asked.id) catch Refusal(refusal) {
      expect not in_use.is_empty()
      expect refusal.blockers.map(blocker => name_of(blocker.mount)).sorted()
        == in_use.map(line => line.name()).sorted()
      for blocker in refusal.blockers {
        expect blocker.buried_by is none
        children = lines.filter(child => in_use.any(parent => {
          parent.name() == name_of(blocker.mount) and is_child(child, parent)
        }))

        expect blocker.covered_by.map(name_of).sorted()
          == children.map(line => line.name()).sorted()
      }

      continue
    }

    expect in_use.is_empty()
    expect reach.map(name_of).sorted() == copies.map(line => line.name()).sorted()
  }
}

// Keeps each line that leaves the snapshots valid, and checks that each other one is refused.
fn keep_valid(lines: [Line]) -> List<Line> {
  var kept = List<Line>()
  for line in lines {
    kept.push(line)
    if not check_validity(kept) { _ = kept.pop() }
  }

  kept
}

test "reaches, refusals and errors agree with the model" (lines: Lines) {
  expect_same_answers(keep_valid(lines))
}

test "snapshots with several faults are refused for one of them" (lines: Lines) {
  if check_validity(lines) { expect_same_answers(lines) }
}

// Generated lines seldom form a long loop, or one with a tail.
test "every arrangement of four mounts' parents, or of their masters, agrees with the model" {
  is_by_parent = each(true, false)
  var lines = List<Line>()
  for id in 1..=4 {
    target = SmallGroup.of(each(0..=4))
    lines.push(Line {
      namespace: :host,
      id: SmallId(id),
      parent: if is_by_parent { target.map(n => SmallId(n)) } else { none },
      group: SmallGroup(id),
      master: if is_by_parent { none } else { target },
      is_busy: false,
    })
  }

  if check_validity(lines) { expect_same_answers(lines) }
}

// Most generated snapshots have something in the way, so these have nothing.
test "long reaches agree with the model" (lines: Lines) {
  expect_same_answers(keep_valid(lines.map(line => Line { ..line, parent: none, is_busy: false })))
}

test "every arrangement of three mounts in three groups agrees with the model" {
  choices: List<SmallGroup?> = [none, 1, 2, 3]
  var lines = List<Line>()
  for id in 0..3 {
    lines.push(Line {
      namespace: :host,
      id: SmallId(id),
      parent: none,
      group: choices[each(0..4)],
      master: choices[each(0..4)],
      is_busy: false,
    })
  }

  expect_same_answers(keep_valid(lines))
}

// The rest is the model of a plan, which asks for a reach afresh among the lines that are left.

fn is_in_use(lines: [Line], line: Line) -> Bool {
  line.is_busy or lines.any(child => is_child(child, line))
}

fn buries(lines: [Line], burier: Line, line: Line) -> Bool {
  if line.parent is none or burier.namespace != line.namespace { return false }
  (burier.parent == line.parent and line.point.path.starts_with("{burier.point.path}/"))
    or lines.any(parent => is_child(line, parent) and buries(lines, burier, parent))
}

fn is_buried(left: [Line], line: Line) -> Bool { left.any(burier => buries(left, burier, line)) }

fn could_go(left: [Line], line: Line) -> Bool {
  not is_buried(left, line) and not model_reach(left, line).any(other => is_in_use(left, other))
}

// Writes a step or a blocker, whose other mounts can be in any order.
fn entry(first: Str, others: [Text]) -> Text { "{first} ({others.sorted().join(" ")})" }

fn blocker_entry(name: Str, children: [Text], is_buried: Bool) -> Text {
  entry(name, children) + if is_buried { " buried" } else { "" }
}

// The mounts that are busy, are covered by one of `covering`, or are among `buried`.
fn model_blockers(mounts: [Line], covering: [Line], buried: [Line]) -> List<Text> {
  mounts.filter(line => is_in_use(covering, line) or buried.has(line)).map(line => {
    children = covering.filter(child => is_child(child, line))
    blocker_entry(line.name(), children.map(child => child.name()), buried.has(line))
  })
}

type Answer = planned(List<Text>) | refused(List<Text>)

fn model_wanted(lines: [Line], named: [Line]) -> List<Line> {
  below = named.flat_map(top => after_hops(lines, top, (from, to) => is_child(to, from)))
  lines.filter(line => named.has(line) or below.has(line))
}

// Takes every possible step, and returns those and the lines that they leave.
fn model_steps(lines: [Line], wanted: [Line]) -> (List<Text>, List<Line>) {
  var left = copy lines, steps = List<Text>()
  loop {
    candidates = left.filter(line => wanted.has(line) and could_go(left, line))
    next = copy candidates.min_by(line => (line.namespace.name, -Int(line.id))) else break
    copies = model_reach(left, next)
    steps.push(entry(next.name(), copies.filter(line => line != next).map(line => line.name())))
    left.retain(line => not copies.has(line))
  }

  (steps, left)
}

fn model_plan(lines: [Line], named: [Line]) -> Answer {
  wanted = model_wanted(lines, named)
  (steps, left) = model_steps(lines, wanted)
  if not left.any(line => wanted.has(line)) { return :planned(steps) }
  reached = wanted.flat_map(line => model_reach(lines, line))
  affected = lines.filter(line => reached.has(line))
  causes = model_blockers(affected, lines.filter(line => not affected.has(line)), [])
  if not causes.is_empty() { return :refused(causes.sorted()) }
  buried = left.filter(line => wanted.has(line) and is_buried(left, line))
  :refused(model_blockers(affected.filter(line => left.has(line)), left, buried).sorted())
}

// Tries every order of steps, and not just the one that a plan takes.
fn has_an_order(lines: [Line], wanted: [Line]) -> Bool {
  var states: List<List<Line>> = [copy lines], next = 0
  while next < states.size {
    left = copy states[next]
    next += 1
    if not left.any(line => wanted.has(line)) { return true }
    for line in left.filter(line => wanted.has(line) and could_go(left, line)) {
      copies = model_reach(left, line)
      states.push_unique(left.filter(other => not copies.has(other)))
    }
  }

  false
}

fn names_of(named: [Line]) -> List<(Text, u64)> {
  named.map(line => (copy line.namespace.name, u64(line.id)))
}

fn real_plan(snapshots: Snapshots, named: [Line]) -> Answer {
  plan = snapshots.plan(names_of(named)) catch Refusal(refusal) {
    blockers = refusal.blockers.map(it => {
      blocker_entry(name_of(it.mount), it.covered_by.map(name_of), it.buried_by is not none)
    })

    return :refused(blockers.sorted())
  }

  :planned(plan.steps.map(step => entry(name_of(step.mount), step.other_copies.map(name_of))))
}

fn text_of_plan(snapshots: Snapshots, named: [Line]) -> Text {
  "{snapshots.plan(names_of(named))}" catch Refusal(refusal) { "{refusal}" }
}

// A refusal may name any mount that still buries another.
fn expect_true_buriers(lines: [Line], named: [Line], refusal: Refusal) {
  (_, left) = model_steps(lines, model_wanted(lines, named))
  for blocker in refusal.blockers {
    burier = blocker.buried_by else continue
    expect left.first_where(line => line.name() == name_of(burier.value)) is some(upper)
      and left.first_where(line => line.name() == name_of(blocker.mount)) is some(lower)
      and buries(left, upper, lower)
  }
}

fn expect_same_plan(lines: [Line], named: [Line]) {
  snapshots = build(lines)
  answer = real_plan(snapshots, named)
  expect answer == model_plan(lines, named)
  expect text_of_plan(snapshots, named) == text_of_plan(snapshots, named.reversed() + named)
  if answer is :refused(blockers) {
    expect not blockers.is_empty() and not has_an_order(lines, model_wanted(lines, named))
    _ = snapshots.plan(names_of(named)) catch Refusal(refusal) {
      expect_true_buriers(lines, named, refusal)
    }
  }
}

// Asks about the lines at these positions, then about each line, and then about all of them.
fn expect_same_plans(lines: [Line], positions: [SmallId]) {
  expect_same_plan(lines, positions.filter_map(at => lines.get(at)))
  for line in lines { expect_same_plan(lines, [line]) }
  expect_same_plan(lines, lines)
}

test "plans and their refusals agree with the model" (lines: Lines, positions: List<SmallId>) {
  expect_same_plans(keep_valid(lines), positions)
}

// A busy mount settles most plans at once, so these have none.
test "plans of idle mounts agree with the model" (lines: Lines, positions: List<SmallId>) {
  expect_same_plans(keep_valid(lines.map(line => Line { ..line, is_busy: false })), positions)
}

// Generated mounts are seldom stacked, or in a long chain of masters. Here a mount's parent and its
// master are both earlier ones, but the two orders differ, so that mounts have to wait.
test "plans of tangled trees agree with the model" {
  var rng = random.new(u64(each(0..300)))
  var lines = List<Line>(), ids = List.filled_by(8, id => SmallId(id))
  rng.shuffle(edit ids)
  for id in ids {
    namespace = if rng.below(3) == 0 { Namespace.web } else { Namespace.host }
    parent = if rng.below(2) == 0 { rng.choice(lines)?.id } else { none }
    group = SmallGroup.of(rng.below(6))
    master = SmallGroup.of(rng.below(Int(group else 5) + 1) - 1)
    lines.push(Line { namespace, id, parent, group, master, is_busy: false })
  }

  expect_same_plans(lines, ids[..3])
}

// Generated mounts seldom share a parent. Here most do, and it may be one that no snapshot shows.
// Some have copies, so that a buried mount can go before the one that buries it.
test "plans of crowded trees agree with the model" {
  var rng = random.new(u64(each(0..600)))
  var lines = List<Line>(), ids = List.filled_by(8, id => SmallId(id))
  rng.shuffle(edit ids)
  for at in 1..ids.size {
    lines.push(Line {
      namespace: if rng.below(6) == 0 { :web } else { :host },
      id: ids[at],
      parent: ids[rng.below(min(at, 3))],
      group: SmallGroup.of(rng.below(9)),
      master: SmallGroup.of(rng.below(12)),
      is_busy: false,
      point: Point.all[min(rng.below(Point.all.size), rng.below(Point.all.size))],
    })
  }

  expect_same_plans(keep_valid(lines), ids[..4])
}
