// Finding circular reliance: waivers that all lack a complete set on the same day, where each has
// lost a substitute to the next.
part proofs/circles

import graph { Graph }
import ./days { Day, Span, all_time, covers, gaps }
import ./footing { Footing, Safeguard, WaivedBy }

// On these days `waiver` is suspended, and `on` waives one of its substitutes.
pub data Lean { waiver: Text, on: Text, days: Span }

pub spec fn has_lean(leans: [Lean], waiver: Str, on: Str, day: Int) -> Bool {
  any lean in leans {
    lean.waiver == waiver and lean.on == on and lean.days.has(day)
  }
}

pub fn leans_of(waiver: Str, standing: Footing) -> List<Lean> {
  claim every set in standing.sets {
    every safeguard in set {
      every other in safeguard.waivers { has_leans_on(result, waiver, other, standing.suspended) }
    }
  }

  var leans = List<Lean>()
  removers = removers_of(standing.sets)
  for other in removers {
    invariant every done in removers {
      _rest.has(done) or has_leans_on(leans, waiver, done, standing.suspended)
    }

    spec earlier = leans
    for at, suspended in standing.suspended {
      invariant every lean in earlier { leans.has(lean) }
      invariant has_leans_on(leans, waiver, other, standing.suspended[..at])

      if suspended.overlap(other.days) is some(days) {
        leans.push(Lean { waiver, on: other.waiver, days })
      }
    }
  }

  leans
}

// There's a lean on `other` for each of its days on which `waiver` is suspended.
pub spec fn has_leans_on(leans: [Lean], waiver: Str, other: WaivedBy, suspended: [Span]) -> Bool {
  every day: Day {
    if other.days.has(day) and covers(suspended, day) { has_lean(leans, waiver, other.waiver, day) }
  }
}

fn removers_of(sets: [List<Safeguard>]) -> Set<WaivedBy> {
  claim every set in sets {
    every safeguard in set {
      every other in safeguard.waivers { result.has(other) }
    }
  }

  var removers = Set<WaivedBy>()
  for set in sets {
    for safeguard in set { removers.extend(safeguard.waivers) }
  }

  removers
}

// Circles that share a waiver on a day are reported as one. `waivers` is sorted.
pub data Circle { waivers: List<Text>, days: List<Span> }

// The list ends with the waiver that it begins with, and goes through some other.
pub spec fn comes_round(ring: [Text]) -> Bool {
  ring.size > 2 and ring[0] == ring[ring.size - 1] and ring[0] != ring[1]
}

pub spec fn is_ring(leans: [Lean], ring: [Text], day: Int) -> Bool {
  comes_round(ring) and every i in 1..ring.size { has_lean(leans, ring[i - 1], ring[i], day) }
}

// One of the circles has this day, and every waiver of the ring.
pub spec fn is_reported(circles: [Circle], ring: [Text], day: Int) -> Bool {
  any circle in circles {
    covers(circle.days, day) and every waiver in ring { circle.waivers.has(waiver) }
  }
}

// A lean between two waivers that have been numbered.
data Edge { from: Size, to: Size, days: Span }

// Returns the circles in the order of their first days.
pub fn find(leans: [Lean]) -> List<Circle> {
  // No circle is missed. That each one which is reported is real is only tested.
  claim every ring: List<Text> {
    every day: Day {
      if is_ring(leans, ring, day) { is_reported(result, ring, day) }
    }
  }

  (numbers, edges) = number(leans)
  found = find_numbered(numbers.keys(), edges)
  prove every ring: List<Text> {
    every day: Day {
      if is_ring(leans, ring, day) { is_reported(found, ring, day) }
    }
  } by {
    numbered_ring_is_reported(leans, numbers, edges, found, ring, day)
  }

  found
}

// Numbers the waivers from 0.
fn number(leans: [Lean]) -> (Map<Text, Size>, List<Edge>) {
  claim are_numbered(leans, result.0, result.1)

  var numbers = Map<Text, Size>(), edges = List<Edge>()
  for at, lean in leans {
    invariant are_numbered(leans[..at], numbers, edges)

    from: Size = numbers.get_or_insert(lean.waiver, numbers.size)
    to: Size = numbers.get_or_insert(lean.on, numbers.size)
    edges.push(Edge { from, to, days: lean.days })
  }

  (numbers, edges)
}

fn find_numbered(names: [Text], edges: [Edge]) -> List<Circle> {
  claim reports_every_loop(result, names, edges)

  // Most leans are on no circle even if their days are ignored, so those are dropped first.
  looped = on_loops(names.size, edges)
  var found = Map<List<Text>, List<Span>>()
  periods = steady_periods(looped)
  for at, period in periods {
    invariant every done in periods[..at] {
      every path: List<Size> {
        if is_loop(looped, path, done.first) { is_found(found, names, path, done) }
      }
    }

    add_period(edit found, names, groups_on(names.size, looped, period.first), period)
  }

  circles = joined(found)
  prove every path: List<Size> {
    every day: Day {
      if is_loop(edges, path, day) { has_loop(circles, names, path, day) }
    }
  }

  circles
}

fn add_period(
  edit found: Map<List<Text>, List<Span>>,
  names: [Text],
  groups: [List<Size>],
  period: Span,
) {
  claim every path: List<Size> {
    every span: Span {
      if is_found(old found, names, path, span) { is_found(found, names, path, span) }
    }
  }

  claim every path: List<Size> {
    if is_grouped(groups, path) { is_found(found, names, path, period) }
  }

  for at, group in groups {
    invariant every path: List<Size> {
      if is_grouped(groups[..at], path) { is_found(found, names, path, period) }
    }

    if group.size > 1 {
      found.get_or_insert(group.map(node => names[node]).sorted(), []).push(period)
    }
  }
}

// Joins each circle's periods where they touch.
fn joined(found: Map<List<Text>, List<Span>>) -> List<Circle> {
  claim every waivers, periods in found {
    any circle in result {
      circle.waivers == waivers
        and every day: Day { covers(circle.days, day) == covers(periods, day) }
    }
  }

  found.map((waivers, periods) => Circle { waivers, days: gaps(all_time, gaps(all_time, periods)) })
}

fn on_loops(size: Size, edges: [Edge]) -> List<Edge> {
  claim every path: List<Size> {
    every day: Day {
      if is_loop(edges, path, day) { is_loop(result, path, day) }
    }
  }

  ranks = rank(size, edges)
  prove every path: List<Size> {
    every day: Day {
      if is_loop(edges, path, day) { is_level(ranks, path) }
    }
  } by {
    a_loop_is_level(edges, ranks, path, day)
  }

  edges.filter(edge => ranks[edge.from] == ranks[edge.to])
}

// Puts the waivers into groups, so that those which lead to each other on this day are together.
fn groups_on(size: Size, edges: [Edge], day: Day) -> List<List<Size>> {
  claim every path: List<Size> {
    if is_loop(edges, path, day) { is_grouped(result, path) }
  }

  active = edges.filter(edge => edge.days.has(day))
  ranks = rank(size, active)
  var groups = List.filled(size, List<Size>())
  for node, level in ranks {
    invariant every done in 0..node { ranks[done] < size and groups[ranks[done]].has(done) }

    groups[level].push(node)
  }

  prove every path: List<Size> {
    if is_loop(edges, path, day) { is_grouped(groups, path) }
  } by {
    a_loop_is_level(active, ranks, path, day)
    prove every node in path { groups[ranks[path[0]]].has(node) }
  }

  groups
}

// Gives two waivers the same rank if each leads to the other. The library's search isn't proved, so
// its answer is checked on every call: if no edge leads up, then a loop has to stay on one level.
fn rank(size: Size, edges: [Edge]) -> List<u32> {
  claim never_leads_up(edges, result)

  network = Graph.from_edges(size, edges.map(edge => (Int(edge.from), Int(edge.to))))
    else panic("each waiver has a number")
  ranks = network.strongly_connected_components().labels
  if edges.any(edge => ranks[edge.to] > ranks[edge.from]) {
    panic("an edge never leads to a later component")
  }

  ranks
}

// Cuts time into periods in which no edge starts or stops.
fn steady_periods(edges: [Edge]) -> List<Span> {
  claim every day: Day {
    if any edge in edges { edge.days.has(day) } {
      any period in result {
        period.has(day) and every edge in edges {
          if edge.days.has(day) { edge.days.has(period.first) }
        }
      }
    }
  }

  var changes = Set<Int>()
  for at, edge in edges {
    invariant every done in edges[..at] {
      changes.has(done.days.first) and changes.has(done.days.last + 1)
    }

    changes.extend([edge.days.first, edge.days.last + 1])
  }

  cuts = changes.keys().sorted()
  between(cuts)
}

fn between(cuts: [Int]) -> List<Span> {
  proved require every j in 0..cuts.size {
    every i in 0..j { cuts[i] <= cuts[j] }
  }

  claim every day: Day {
    if (any cut in cuts { cut <= day }) and any cut in cuts { day < cut } {
      any period in result {
        period.has(day) and every cut in cuts {
          if cut <= day { cut <= period.first }
        }
      }
    }
  }

  var periods = List<Span>()
  for at in 1..cuts.size {
    periods.push(Span { first: cuts[at - 1], last: cuts[at] - 1 })
  }

  periods
}
