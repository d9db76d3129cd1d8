// Questions about one row, and the routes that answer them.
import ./facts { FactId, Mark, is_true, no, yes }
import ./flow { DeadEnd, Flow, Visit, is_route }
import ./reach { Reach, is_reachable }

// Something that may happen at a row.
pub type Event = arrives | arrives_with(Mark) | heard | dead_end(DeadEnd) | too_early(FactId)

pub fn happens(flow: Flow, event: Event, visit: Visit) -> Bool {
  require visit.at < flow.nodes.size

  match event {
    :arrives => true
    :arrives_with(mark) => is_true(visit.facts, mark.fact) == mark.value
    :heard => flow.permits(visit)
    :dead_end(cause) => flow.dead_end(visit) == cause
    // The line that makes a fact true is the one that reveals it, so it may mention it.
    :too_early(fact) => flow.permits(visit)
      and not is_true(visit.facts, fact)
      and not is_true(flow.facts_after(visit), fact)
  }
}

pub spec fn is_possible(flow: Flow, event: Event, at: Size) -> Bool {
  require at < flow.nodes.size

  any visit: Visit {
    visit.at == at and is_reachable(flow, visit) and happens(flow, event, visit)
  }
}

pub fn can_happen(reach: Reach, event: Event, at: Size) -> Bool {
  require at < reach.flow.nodes.size
  claim result == is_possible(reach.flow, event, at)

  visit_where(reach, event, at) is not none
}

fn visit_where(reach: Reach, event: Event, at: Size) -> Visit? {
  require at < reach.flow.nodes.size
  claim (result is not none) == is_possible(reach.flow, event, at)
  claim if result is some(visit) {
    visit.at == at and is_reachable(reach.flow, visit) and happens(reach.flow, event, visit)
  }

  reach.visits(at).first_where(visit => happens(reach.flow, event, visit))
}

// Returns a route from the start that ends with the event, if there is one.
pub fn sample_route(reach: Reach, event: Event, at: Size) -> List<Visit>? {
  require at < reach.flow.nodes.size
  claim (result is not none) == is_possible(reach.flow, event, at)
  claim if result is some(route) {
    is_route(reach.flow, route)
      and route.last() is some(last)
      and last.at == at
      and happens(reach.flow, event, last)
  }

  reach.route_to(try visit_where(reach, event, at))
}

pub table Truth  | label: Str {
  always_true    | "always"
  sometimes_true | "sometimes"
  never_true     | "never"
}

// Returns none if no route arrives at the row.
pub fn truth_on_arrival(reach: Reach, at: Size, fact: FactId) -> Truth? {
  require at < reach.flow.nodes.size
  spec can_be_true = is_possible(reach.flow, :arrives_with(yes(fact)), at)
  spec can_be_false = is_possible(reach.flow, :arrives_with(no(fact)), at)
  claim (result == :always_true) == (can_be_true and not can_be_false)
  claim (result == :sometimes_true) == (can_be_true and can_be_false)
  claim (result == :never_true) == (can_be_false and not can_be_true)

  match (
    can_happen(reach, :arrives_with(yes(fact)), at),
    can_happen(reach, :arrives_with(no(fact)), at),
  ) {
    (true, false) => :always_true
    (true, true) => :sometimes_true
    (false, true) => :never_true
    (false, false) => none
  }
}
