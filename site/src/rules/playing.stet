// Plays a conversation as a player does, who comes with some facts and then only chooses replies.
import ./facts { FactSet }
import ./flow { DeadEnd, Flow, Visit, is_route }

// Plays from the start until the conversation stops, or gets to a menu that offers none of the
// chosen replies.
pub fn play(flow: Flow, came_with: FactSet, chosen: [Size]) -> List<Visit> {
  require flow.nodes.size > 0
  claim is_route(flow, result) and result[0] == flow.start(came_with)
  claim every step in 0..result.size { advance(flow, result[step], chosen) == result.get(step + 1) }
  claim every visit in result[1..] { not flow.is_reply(visit) or flow.permits(visit) }
  claim every next in flow.next(result[result.size - 1]) { flow.is_reply(next) }

  var route: List<Visit> = [flow.start(came_with)]
  while advance(flow, route[route.size - 1], chosen) is some(next) {
    invariant is_route(flow, route)
    invariant every step in 1..route.size { advance(flow, route[step - 1], chosen) == route[step] }

    route.push(next)
  }

  route
}

fn advance(flow: Flow, visit: Visit, chosen: [Size]) -> Visit? {
  require visit.at < flow.nodes.size
  claim if result is some(taken) {
    flow.next(visit).has(taken) and can_take(flow, taken, chosen)
  }

  claim every next in flow.next(visit) {
    if can_take(flow, next, chosen) { result is some(taken) and taken.at <= next.at }
  }

  flow.next(visit).filter(next => can_take(flow, next, chosen)).min_by(next => next.at)
}

fn can_take(flow: Flow, visit: Visit, chosen: [Size]) -> Bool {
  require visit.at < flow.nodes.size

  not flow.is_reply(visit) or (chosen.has(visit.at) and flow.permits(visit))
}

pub fn replies_in(flow: Flow, route: [Visit]) -> List<Size> {
  require every visit in route { visit.at < flow.nodes.size }
  claim every at in result {
    any visit in route { visit.at == at }
  }

  claim every visit in route {
    if flow.is_reply(visit) { result.has(visit.at) }
  }

  route.filter(visit => flow.is_reply(visit)).map(visit => visit.at)
}

// A player who comes with a route's first facts, and picks the replies that it shows, gets the same
// rows, with the same facts. Only a route's last row can be a reply that isn't offered, which is
// there to show just that.
pub proof fn plays_as_shown(flow: Flow, route: [Visit], step: Size) {
  require is_route(flow, route) and step < route.size
  claim if flow.is_reply(route[step]) and not flow.permits(route[step]) {
    step == route.size - 1
  } else {
    play(flow, route[0].facts, replies_in(flow, route)).get(step) == route[step]
  }

  if step + 1 < route.size { prove flow.next(route[step]).has(route[step + 1]) }
  if step > 0 {
    plays_as_shown(flow, route, step - 1)
    advances_along(flow, route, step)
  }
}

proof fn advances_along(flow: Flow, route: [Visit], step: Size) {
  require is_route(flow, route) and 0 < step < route.size
  claim if not flow.is_reply(route[step]) or flow.permits(route[step]) {
    advance(flow, route[step - 1], replies_in(flow, route)) == route[step]
  }

  // A route only goes down, so at each menu the topmost chosen reply is the one that it took.
  prove every later in 0..route.size {
    every earlier in 0..later { route[earlier].at < route[later].at }
  }
}

pub type Outcome = choosing | ended | stuck(DeadEnd)

// Says why `play` stopped at this visit.
pub fn outcome(flow: Flow, last: Visit) -> Outcome {
  if flow.dead_end(last) is some(cause) { return :stuck(cause) }
  menu = flow.next(last)
  if menu.is_empty() { return :ended }
  if menu.any(reply => flow.permits(reply)) { :choosing } else { :stuck(:no_reply) }
}
