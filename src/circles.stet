// Finds the demands that are on a circle. It knows about rows, and nothing about words.
import graph
import ./trusted { Demand }

// Whether each demand's later row is the next one's earlier row, and the last leads to the first.
pub spec fn is_circle(ring: [Demand]) -> Bool {
  not ring.is_empty()
    and (every next in 1..ring.size { ring[next - 1].later == ring[next].earlier })
    and ring[ring.size - 1].later == ring[0].earlier
}

spec fn has_edges(leads_to: graph.Graph, demands: [Demand]) -> Bool {
  every demand in demands {
    demand.later < leads_to.node_count and leads_to.has_edge(demand.earlier, u32.wrap(demand.later))
  }
}

pub fn graph_of(demands: [Demand], row_count: Size) -> graph.Graph {
  claim has_edges(result, demands)

  edges = demands.map(demand => (Int(demand.earlier), Int(demand.later)))
  graph.Graph.from_edges(row_count, edges) else panic("a demand names a missing row")
}

// Returns the unmet demands whose later row leads back to their earlier one.
//
// This uses `reachable` because that's proved to miss nothing, and `shortest_path` isn't.
pub fn unmet_on_circles(demands: [Demand], row_count: Size) -> Set<Demand> {
  claim every ring: List<Demand> {
    if is_circle(ring) and every step in ring { demands.has(step) } {
      every step in ring { step.is_met() or result.has(step) }
    }
  }

  leads_to = graph_of(demands, row_count)
  var circular = Set<Demand>()
  unmet = demands.filter(demand => not demand.is_met())
  starts = Set.of(unmet.map(demand => demand.later))
  for later in starts {
    invariant every ring: List<Demand> {
      if is_circle(ring) and every step in ring { demands.has(step) } {
        every step in ring { step.is_met() or _rest.has(step.later) or circular.has(step) }
      }
    }

    reached = rows_reached(leads_to, later)
    prove has_no_way_out(reached, demands)
    prove every ring: List<Demand> {
      if is_circle(ring) and every step in ring { demands.has(step) } {
        every step in ring { step.later != later or reached.has(step.earlier) }
      }
    } by {
      circle_stays_inside(ring, reached, demands)
    }

    circular.extend(unmet.filter(demand => demand.later == later and reached.has(demand.earlier)))
  }

  circular
}

fn rows_reached(leads_to: graph.Graph, start: Size) -> Set<Size> {
  require start < leads_to.node_count
  claim result.has(start)
  claim every demands: List<Demand> {
    if has_edges(leads_to, demands) { has_no_way_out(result, demands) }
  }

  rows = leads_to.reachable([start])
  prove every row in rows {
    every to: u32 {
      if leads_to.has_edge(Int(row), to) { rows.has(to) }
    }
  }

  Set.of(rows.map(row => Size(row)))
}

// Whether no demand leads out of these rows.
spec fn has_no_way_out(rows: Set<Size>, demands: [Demand]) -> Bool {
  every demand in demands {
    if rows.has(demand.earlier) { rows.has(demand.later) }
  }
}

proof fn circle_stays_inside(ring: [Demand], rows: Set<Size>, demands: [Demand]) {
  require is_circle(ring), has_no_way_out(rows, demands), every step in ring { demands.has(step) }
  claim if any step in ring { rows.has(step.later) } {
    every step in ring { rows.has(step.earlier) }
  }

  // Follow the ring from a step that ends inside to its last step, and then on from its first.
  if ring.find_where(step => rows.has(step.later)) is some(inside) {
    prove every at in inside..ring.size { rows.has(ring[at].later) }
    prove every at in 0..ring.size { rows.has(ring[at].earlier) }
  }
}

// No outline meets every demand on a circle.
pub proof fn one_is_unmet(ring: [Demand]) {
  require is_circle(ring)
  claim any step in ring { not step.is_met() }

  // If all were met, the rows would only rise, and could never come back to the first.
  if every step in ring { step.is_met() } {
    prove every at in 0..ring.size { ring[0].earlier < ring[at].later }
  }
}
