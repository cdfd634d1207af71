// Finding circular reliance: waivers that all lack a complete set on the same day, where each has
// lost a substitute to the next.
import graph { Graph }
import ./days { Span, all_time, gaps }
import ./footing { Footing }

// On these days `waiver` is suspended, and `on` waives one of its substitutes.
pub data Lean { waiver: Text, on: Text, days: Span }

pub fn leans_of(waiver: Str, standing: Footing) -> List<Lean> {
  var removers = Map<Text, Span>(), leans = List<Lean>()
  for set in standing.sets {
    for safeguard in set {
      for other in safeguard.waivers { removers[other.waiver] = other.days }
    }
  }

  for on, waived in removers {
    for suspended in standing.suspended {
      if suspended.overlap(waived) is some(days) { leans.push(Lean { waiver, on, days }) }
    }
  }

  leans
}

// Circles that share a waiver on a day are reported as one. `waivers` is sorted.
pub data Circle { waivers: List<Text>, days: List<Span> }

// A lean between two waivers that have been numbered.
data Edge { from: Size, to: Size, days: Span }

// Returns the circles in the order of their first days.
pub fn find(leans: [Lean]) -> List<Circle> {
  var numbers = Map<Text, Size>(), edges = List<Edge>()
  for lean in leans {
    from: Size = numbers.get_or_insert(lean.waiver, numbers.size)
    to: Size = numbers.get_or_insert(lean.on, numbers.size)
    edges.push(Edge { from, to, days: lean.days })
  }

  // Most leans are on no circle even if their days are ignored, so those are dropped first.
  names = numbers.keys()
  groups = graph_of(names.size, edges).strongly_connected_components()
  edges.retain(edge => groups.root_of(edge.from) == groups.root_of(edge.to))

  var found = Map<List<Text>, List<Span>>()
  for period in steady_periods(edges) {
    active = graph_of(names.size, edges.filter(edge => edge.days.has(period.first)))
    for group in active.strongly_connected_components().to_lists() {
      if group.size > 1 {
        found.get_or_insert(group.map(at => names[at]).sorted(), []).push(period)
      }
    }
  }

  found.map((waivers, periods) => Circle { waivers, days: gaps(all_time, gaps(all_time, periods)) })
}

fn graph_of(size: Size, edges: [Edge]) -> Graph {
  Graph.from_edges(size, edges.map(edge => (Int(edge.from), Int(edge.to))))
    else panic("each waiver has a number")
}

// Cuts time into periods in which no edge starts or stops.
fn steady_periods(edges: [Edge]) -> List<Span> {
  var changes = Set<Int>()
  for edge in edges { changes.extend([edge.days.first, edge.days.last + 1]) }
  cuts = changes.keys().sorted()

  var periods = List<Span>()
  for at in 1..cuts.size {
    periods.push(Span { first: cuts[at - 1], last: cuts[at] - 1 })
  }

  periods
}
