part of circles

spec fn are_numbered(leans: [Lean], numbers: Map<Text, Size>, edges: [Edge]) -> Bool {
  edges.size == leans.size
    and (every i, entry in numbers.entry_list() { entry.value == i })
    and every i, lean in leans {
      numbers.get(lean.waiver) == edges[i].from
        and numbers.get(lean.on) == edges[i].to
        and edges[i].days == lean.days
    }
}

spec fn has_edge(edges: [Edge], from: Int, to: Int, day: Int) -> Bool {
  any edge in edges { edge.from == from and edge.to == to and edge.days.has(day) }
}

// A ring, in numbers.
spec fn is_loop(edges: [Edge], path: [Size], day: Int) -> Bool {
  path.size > 2
    and path[0] == path[path.size - 1]
    and path[0] != path[1]
    and every i in 1..path.size { has_edge(edges, path[i - 1], path[i], day) }
}

spec fn never_leads_up(edges: [Edge], ranks: [u32]) -> Bool {
  every edge in edges {
    edge.from < ranks.size and edge.to < ranks.size and ranks[edge.to] <= ranks[edge.from]
  }
}

spec fn is_level(ranks: [u32], path: [Size]) -> Bool {
  (every node in path { node < ranks.size })
    and every node in path { ranks[node] == ranks[path[0]] }
}

proof fn a_loop_is_level(edges: [Edge], ranks: [u32], path: [Size], day: Int) {
  require never_leads_up(edges, ranks) and is_loop(edges, path, day)
  claim is_level(ranks, path)

  // The path only goes down, and yet it ends where it began.
  prove every j in 0..path.size {
    every i in 0..j { ranks[path[j]] <= ranks[path[i]] }
  }
}

spec fn is_grouped(groups: [List<Size>], path: [Size]) -> Bool {
  any group in groups {
    group.size > 1 and every node in path { group.has(node) }
  }
}

spec fn has_names(waivers: [Text], names: [Text], path: [Size]) -> Bool {
  every node in path { node < names.size and waivers.has(names[node]) }
}

spec fn is_found(
  found: Map<List<Text>, List<Span>>,
  names: [Text],
  path: [Size],
  period: Span,
) -> Bool {
  any waivers, periods in found { has_names(waivers, names, path) and periods.has(period) }
}

spec fn has_loop(circles: [Circle], names: [Text], path: [Size], day: Int) -> Bool {
  any circle in circles {
    covers(circle.days, day) and has_names(circle.waivers, names, path)
  }
}

spec fn reports_every_loop(circles: [Circle], names: [Text], edges: [Edge]) -> Bool {
  every path: List<Size> {
    every day: Day {
      if is_loop(edges, path, day) { has_loop(circles, names, path, day) }
    }
  }
}

proof fn numbered_ring_is_reported(
  leans: [Lean],
  numbers: Map<Text, Size>,
  edges: [Edge],
  circles: [Circle],
  ring: List<Text>,
  day: Day,
) {
  require are_numbered(leans, numbers, edges) and is_ring(leans, ring, day)
  require reports_every_loop(circles, numbers.keys(), edges)
  claim is_reported(circles, ring, day)

  path: List<Size> = ring.map(waiver => numbers.get(waiver) else 0)
  prove every i in 1..ring.size {
    numbers.has(ring[i - 1]) and numbers.has(ring[i]) and has_edge(edges, path[i - 1], path[i], day)
  }

  prove every i in 0..ring.size {
    path[i] < numbers.size and numbers.keys()[path[i]] == ring[i]
  }

  prove has_loop(circles, numbers.keys(), path, day)
}
