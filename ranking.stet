// Ranks the nodes of a graph, or finds a loop in it. graph.dependency_order does the same job, but
// doesn't claim that its loop is real, or that it never panics, and a load's claims need both.

// The edges that form a loop, by their positions in the list that was given.
internal data Loop { positions: List<Size> }

// Ranks each node after all those that it points to. An edge that's none is ignored, so that the
// list can be kept in step with another.
internal fn rank_nodes<Node: Key + Copy + Owned>(edges: [(Node, Node)?]) -> Map<Node, Int>
    fails Loop {
  claim never panics
  claim terminates
  claim if succeeds {
    every edge in edges {
      if edge is some((from, to)) {
        result.get(to) is some(earlier) and result.get(from) is some(later) and earlier < later
      }
    }
  }

  // Each edge ends where the next begins, and the last where the first does.
  claim if fails Loop { positions } {
    positions.size >= 1 and every at in 0..positions.size {
      edges.get(positions[at]) is some(some((_, to)))
        and edges.get(positions[following(at, positions.size)]) is some(some((from, _)))
        and to == from
    }
  }

  // A node's number is its position in the map.
  var ranks = Map<Node, Int>(), numbered = List<Edge>()
  for position, edge in edges {
    invariant every each in numbered {
      each.from < ranks.size
        and each.to < ranks.size
        and edges.get(each.position) is some(some((from, to)))
        and ranks.key_at(each.from) == from
        and ranks.key_at(each.to) == to
    }

    invariant every done in 0..position {
      edges[done] is none or any each in numbered { each.position == done }
    }

    (from, to) = edge else continue
    numbered.push(Edge {
      position,
      from: ranks.position_or_insert(from, 0),
      to: ranks.position_or_insert(to, 0),
    })
  }

  found = search(ranks.size, numbered) catch ring {
    fail Loop { positions: ring.edges.map(edge => edge.position) }
  }

  for number, rank in found { ranks.value_at(number) = rank }

  ranks
}

// The index after `at` in a loop of this size.
internal spec fn following(at: Int, size: Int) -> Int {
  if at + 1 < size { at + 1 } else { 0 }
}

data Edge { position: Size, from: Size, to: Size }
data Ring { edges: List<Edge> }

// A node that's on the path knows how many edges come before it there.
type Visit = unseen | on_path(Size) | ranked

// Searches depth first, and ranks a node once all those that it points to are ranked.
fn search(node_count: Size, edges: [Edge]) -> List<Int> fails Ring {
  proved require every edge in edges { edge.from < node_count and edge.to < node_count }
  claim never panics
  claim terminates
  claim if succeeds {
    result.size == node_count and every edge in edges { result[edge.to] < result[edge.from] }
  }

  claim if fails Ring { edges: ring } {
    ring.size >= 1 and every at in 0..ring.size {
      edges.has(ring[at]) and ring[at].to == ring[following(at, ring.size)].from
    }
  }

  var waiting = edges_by_node(node_count, edges)
  var visits = List.filled(node_count, Visit.unseen), ranks = List.filled(node_count, 0)
  var path = List<Edge>(), next_rank = 0
  for start in 0..node_count {
    // Once every node is ranked, this is what puts all the edges in order.
    invariant are_ranked_rightly(edges, visits, ranks, next_rank)
    invariant path.is_empty() and every visit in visits { visit is not :on_path(_) }

    if visits[start] is :ranked { continue }
    visits[start] = :on_path(0)
    var node = start
    loop {
      decreases (visits.count(visit => visit is :unseen), path.size, waiting[node].size)
      invariant are_ranked_rightly(edges, visits, ranks, next_rank)
      invariant are_waiting_rightly(edges, visits, waiting)
      invariant every n in 0..start { visits[n] is :ranked }
      invariant is_path(edges, visits, path, node) and node_at(path, node, 0) == start

      if waiting[node].last() is some(edge) {
        match visits[edge.to] {
          :ranked => _ = waiting[node].pop()
          :on_path(depth) => fail Ring { edges: path[depth..] + [edge] }
          :unseen => {
            path.push(edge)
            node = edge.to
            visits[node] = :on_path(path.size)
          }
        }
      } else {
        visits[node] = :ranked
        ranks[node] = next_rank
        next_rank += 1
        back = path.pop() else break
        node = back.from
      }
    }
  }

  ranks
}

// True if the ranks so far are in order, and `next_rank` is after them all.
spec fn are_ranked_rightly(edges: [Edge], visits: [Visit], ranks: [Int], next_rank: Int) -> Bool {
  next_rank == visits.count(visit => visit is :ranked)
    and (every node, rank in ranks { visits.get(node) != :ranked or rank < next_rank })
    and every edge in edges {
      if visits.get(edge.from) == :ranked {
        visits.get(edge.to) == :ranked
          and ranks.get(edge.to) is some(earlier)
          and ranks.get(edge.from) is some(later)
          and earlier < later
      }
    }
}

// True if each edge waits at the node that it leaves, until the one that it points to is ranked.
spec fn are_waiting_rightly(edges: [Edge], visits: [Visit], waiting: [List<Edge>]) -> Bool {
  (every node, list in waiting {
    every edge in list { edges.has(edge) and edge.from == node }
  })
    and every edge in edges {
      visits.get(edge.to) == :ranked or (waiting.get(edge.from) is some(list) and list.has(edge))
    }
}

// True if the path's edges join up and lead to `last`, and just its nodes are marked as on it.
spec fn is_path(edges: [Edge], visits: [Visit], path: [Edge], last: Int) -> Bool {
  (every depth, edge in path {
    edges.has(edge) and edge.to == node_at(path, last, depth + 1)
  })
    and (every depth in 0..=path.size {
      visits.get(node_at(path, last, depth)) is some(:on_path(marked)) and marked == depth
    })
    and every node, visit in visits {
      if visit is :on_path(depth) { depth <= path.size and node_at(path, last, depth) == node }
    }
}

spec fn node_at(path: [Edge], last: Int, depth: Int) -> Int {
  if 0 <= depth < path.size { path[depth].from } else { last }
}

// Each node's edges, with the first one last, so that they're popped in the order they were given.
fn edges_by_node(node_count: Size, edges: [Edge]) -> List<List<Edge>> {
  proved require every edge in edges { edge.from < node_count }
  claim result.size == node_count
  claim every edge in edges { result[edge.from].has(edge) }
  claim every node in 0..node_count {
    every edge in result[node] { edges.has(edge) and edge.from == node }
  }

  var lists = List.filled(node_count, List<Edge>())
  for edge in reverse edges { lists[edge.from].push(edge) }
  lists
}
