// Carries every set of facts down every branch. Sets are never merged where branches meet, so two
// facts that are each sometimes true aren't mistaken for being true together.
import ./facts { FactSet, fact_set_count }
import ./flow { Flow, Visit, is_route }

// The sets of facts that a row can come up with, each with a visit that can lead to it.
type Arrivals = Map<FactSet, Visit?>

pub type Reach { pub readonly flow: Flow, arrivals: List<Arrivals> }
  claim @arrivals.size == @flow.nodes.size
  claim has_every_start(@flow, @arrivals)
  claim is_explained(@flow, @arrivals)
  claim is_followed_up(@flow, @arrivals, @arrivals.size)

spec fn is_listed(arrivals: [Arrivals], visit: Visit) -> Bool {
  visit.at < arrivals.size and arrivals[visit.at].has(visit.facts)
}

spec fn has_every_start(flow: Flow, arrivals: [Arrivals]) -> Bool {
  every visit: Visit {
    if arrivals.size > 0 and flow.is_start(visit) { is_listed(arrivals, visit) }
  }
}

// Nothing is made up: each visit is a start, or follows from another that's listed.
spec fn is_explained(flow: Flow, arrivals: [Arrivals]) -> Bool {
  every visit: Visit {
    if is_listed(arrivals, visit) {
      match arrivals[visit.at][visit.facts] {
        none => flow.is_start(visit)
        some(before) => is_listed(arrivals, before) and flow.next(before).has(visit)
      }
    }
  }
}

// Nothing is missed: whatever follows a listed visit to one of the first rows is listed too.
spec fn is_followed_up(flow: Flow, arrivals: [Arrivals], row_count: Int) -> Bool {
  every visit: Visit {
    if visit.at < row_count and is_listed(arrivals, visit) {
      every next in flow.next(visit) { is_listed(arrivals, next) }
    }
  }
}

// One pass is enough, since all the ways into a row come from above it.
pub fn Reach.new(take flow: Flow) -> Reach {
  claim result.flow == flow

  var arrivals = List.filled(flow.nodes.size, Arrivals())
  if not arrivals.is_empty() { arrivals[0] = starts_of(flow) }
  for at in 0..flow.nodes.size {
    invariant arrivals.size == flow.nodes.size and has_every_start(flow, arrivals)
    invariant is_explained(flow, arrivals) and is_followed_up(flow, arrivals, at)

    follow_row(flow, edit arrivals, at)
  }

  Reach { flow, arrivals }
}

fn starts_of(flow: Flow) -> Arrivals {
  claim every facts: FactSet { result.has(facts) == flow.is_start(Visit { at: 0, facts }) }
  claim every _, before in result { before is none }

  var starts = Arrivals()
  for number in 0..fact_set_count {
    facts = u16(number)
    if flow.is_start(Visit { at: 0, facts }) { starts[facts] = none }
  }

  starts
}

// Visits have been added below the row, and nowhere else.
spec fn grew_below(before: [Arrivals], after: [Arrivals], at: Int) -> Bool {
  before.size == after.size and every visit: Visit {
    if is_listed(before, visit) {
      is_listed(after, visit)
    } else {
      visit.at > at or not is_listed(after, visit)
    }
  }
}

fn follow_row(flow: Flow, edit arrivals: List<Arrivals>, at: Size) {
  proved require at < arrivals.size == flow.nodes.size and is_explained(flow, arrivals)
  claim is_explained(flow, arrivals) and grew_below(old arrivals, arrivals, at)
  claim every facts in (old arrivals)[at].keys() {
    every next in flow.next(Visit { at, facts }) { is_listed(arrivals, next) }
  }

  for facts in arrivals[at].keys() { follow(flow, edit arrivals, Visit { at, facts }) }
}

fn follow(flow: Flow, edit arrivals: List<Arrivals>, visit: Visit) {
  proved require arrivals.size == flow.nodes.size and is_listed(arrivals, visit)
  proved require is_explained(flow, arrivals)
  claim is_explained(flow, arrivals) and grew_below(old arrivals, arrivals, visit.at)
  claim every next in flow.next(visit) { is_listed(arrivals, next) }

  for next in flow.next(visit) {
    if not arrivals[next.at].has(next.facts) { arrivals[next.at][next.facts] = visit }
  }
}

// Some route, played from a start, gets to this visit.
pub spec fn is_reachable(flow: Flow, visit: Visit) -> Bool {
  any route: List<Visit> { is_route(flow, route) and route[route.size - 1] == visit }
}

// Returns a visit for every set of facts that the row can come up with, and for no other.
pub fn Reach.visits(self, at: Size) -> List<Visit> {
  require at < @flow.nodes.size
  claim every visit: Visit {
    result.has(visit) == (visit.at == at and is_reachable(@flow, visit))
  }

  prove every visit: Visit { is_listed(@arrivals, visit) == is_reachable(@flow, visit) } by {
    lists_what_is_reachable(self, visit)
  }

  @arrivals[at].keys().map(facts => Visit { at, facts })
}

pub fn Reach.route_to(self, visit: Visit) -> List<Visit> {
  proved require is_reachable(@flow, visit)
  claim is_route(@flow, result) and result[result.size - 1] == visit

  proof lists_what_is_reachable(self, visit)
  var route: List<Visit> = [visit]
  while @arrivals[route[0].at][route[0].facts] is some(before) {
    invariant every each_visit in route { is_listed(@arrivals, each_visit) }

    route.insert(0, before)
  }

  route
}

proof fn lists_what_is_reachable(reach: Reach, visit: Visit) {
  claim is_listed(reach.arrivals, visit) == is_reachable(reach.flow, visit)

  // A listed visit can be traced back to a start, and no route ever leaves the listed visits.
  if is_listed(reach.arrivals, visit) { prove is_route(reach.flow, traced_back(reach, visit)) }
  prove every route: List<Visit> {
    if is_route(reach.flow, route) { is_listed(reach.arrivals, route[route.size - 1]) }
  }
}

spec fn traced_back(reach: Reach, visit: Visit) -> [Visit] {
  require is_listed(reach.arrivals, visit)
  claim is_route(reach.flow, result) and result[result.size - 1] == visit
  claim result.size <= visit.at + 1
  decreases visit.at

  before = reach.arrivals[visit.at][visit.facts] else return [visit]
  traced_back(reach, before) + [visit]
}
