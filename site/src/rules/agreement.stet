// The search and the player go by a flow. These lemmas carry what's proved of that back to the
// outline that the writer sees, as reading.stet reads it.
import ./evidence { Event, happens, is_possible }
import ./facts { Fact }
import ./flow { DeadEnd, Flow, Visit, is_route }
import ./reach { is_reachable }
import ./reading {
  can_arrive, can_follow, can_occur, is_later_reply, is_playthrough, is_stuck, occurs, plays,
}
import ./rows { Row }
import ./wiring { has_nodes_of, is_flow_of }

pub proof fn steps_agree(flow: Flow, rows: [Row], visit: Visit, next: Visit) {
  require has_nodes_of(flow, rows) and visit.at < rows.size
  claim flow.next(visit).has(next) == can_follow(rows, visit, next)

  prove if can_follow(rows, visit, next) {
    flow.exit(visit) is :to(targets) and targets.has(next.at)
  }
}

pub proof fn routes_agree(flow: Flow, rows: [Row], facts: [Fact], route: [Visit]) {
  require is_flow_of(flow, rows, facts)
  claim is_route(flow, route) == is_playthrough(rows, facts, route)

  prove every step in 1..route.size {
    if route[step - 1].at < rows.size {
      flow.next(route[step - 1]).has(route[step]) == can_follow(rows, route[step - 1], route[step])
    }
  } by {
    steps_agree(flow, rows, route[step - 1], route[step])
  }
}

proof fn arrivals_agree(flow: Flow, rows: [Row], facts: [Fact], visit: Visit) {
  require is_flow_of(flow, rows, facts)
  claim is_reachable(flow, visit) == can_arrive(rows, facts, visit)

  prove every route: List<Visit> {
    is_route(flow, route) == is_playthrough(rows, facts, route)
  } by {
    routes_agree(flow, rows, facts, route)
  }
}

proof fn dead_ends_agree(flow: Flow, rows: [Row], visit: Visit, cause: DeadEnd) {
  require has_nodes_of(flow, rows) and visit.at < rows.size
  claim (flow.dead_end(visit) == cause) == is_stuck(rows, visit, cause)

  prove every at in 0..rows.size {
    flow.permits(Visit { at, facts: visit.facts }) == plays(rows, Visit { at, facts: visit.facts })
  }

  prove flow.permits(visit) == plays(rows, visit)
  prove is_stuck(rows, visit, :runs_out) == (flow.dead_end(visit) == :runs_out)
  prove is_stuck(rows, visit, :broken_jump) == (flow.dead_end(visit) == :broken_jump)
  prove if flow.exit(visit) is :not_offered(menu) {
    rows[visit.at].kind == :reply
      and (menu.first() == visit.at) == not is_later_reply(rows, visit.at)
  }
}

pub proof fn events_agree(flow: Flow, rows: [Row], event: Event, visit: Visit) {
  require has_nodes_of(flow, rows) and visit.at < rows.size
  claim flow.is_reply(visit) == (rows[visit.at].kind == :reply)
  claim happens(flow, event, visit) == occurs(rows, event, visit)

  if event is :dead_end(cause) { dead_ends_agree(flow, rows, visit, cause) }
}

pub proof fn possibilities_agree(flow: Flow, rows: [Row], facts: [Fact], event: Event, at: Size) {
  require is_flow_of(flow, rows, facts) and at < rows.size
  claim is_possible(flow, event, at) == can_occur(rows, facts, event, at)

  prove every visit: Visit { is_reachable(flow, visit) == can_arrive(rows, facts, visit) } by {
    arrivals_agree(flow, rows, facts, visit)
  }

  prove every visit: Visit {
    if visit.at == at { happens(flow, event, visit) == occurs(rows, event, visit) }
  } by {
    events_agree(flow, rows, event, visit)
  }
}
