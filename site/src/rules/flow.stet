// What it means to play a conversation. The search and the player both go by this file, and their
// own claims are in its terms. promises.stet restates those in the terms of reading.stet.
import ./facts { FactSet, Mark, meets, with_marks }

// Where the conversation goes from a row.
pub type Exit =
  | to(List<Size>)  // The next row, or all the replies of a menu.
  | ending
  | runs_out
  | broken_jump
  | not_offered(menu: List<Size>)

// `then` is taken if the facts meet the row's needs, and `otherwise` if they don't.
pub data Node { needs: List<Mark>, sets: List<Mark>, then: Exit, otherwise: Exit }

// There's a node for each row of the outline, at the same position. `given` has what every player
// comes with, and a fact that it leaves out can start either way.
pub type Flow { pub readonly nodes: List<Node>, pub readonly given: List<Mark> }
  claim leads_forward(@nodes) and only_menus_branch(@nodes) and menus_are_in_range(@nodes)
  claim are_consistent(@given)

pub fn Flow.new(take nodes: List<Node>, take given: List<Mark>) -> Flow {
  proved require leads_forward(nodes) and only_menus_branch(nodes) and menus_are_in_range(nodes)
  proved require are_consistent(given)

  Flow { nodes, given }
}

pub spec fn are_consistent(marks: [Mark]) -> Bool {
  every mark in marks { not marks.has(Mark { ..mark, value: not mark.value }) }
}

// A conversation only goes down the outline, so it can't loop.
pub spec fn leads_forward(nodes: [Node]) -> Bool {
  every at, node in nodes {
    leads_between(node.then, at, nodes.size) and leads_between(node.otherwise, at, nodes.size)
  }
}

pub spec fn leads_between(exit: Exit, after: Int, before: Int) -> Bool {
  if exit is :to(targets) {
    every target in targets { after < target < before }
  } else {
    true
  }
}

// Nothing is left to chance: where there are several ways on, the player chooses.
pub spec fn only_menus_branch(nodes: [Node]) -> Bool {
  every node in nodes {
    is_row_or_menu(nodes, node.then) and is_row_or_menu(nodes, node.otherwise)
  }
}

pub spec fn is_row_or_menu(nodes: [Node], exit: Exit) -> Bool {
  :to(targets) = exit else return true
  targets.size == 1
    or every at in targets { at < nodes.size and nodes[at].otherwise is :not_offered(_) }
}

pub spec fn menus_are_in_range(nodes: [Node]) -> Bool {
  every node in nodes {
    is_menu_within(node.then, nodes.size) and is_menu_within(node.otherwise, nodes.size)
  }
}

pub spec fn is_menu_within(exit: Exit, size: Int) -> Bool {
  :not_offered(menu) = exit else return true
  every at in menu { at < size }
}

// A row comes up, with these facts true on arrival.
pub data Visit { at: Size, facts: FactSet }

pub fn Flow.is_start(self, visit: Visit) -> Bool { visit.at == 0 and meets(visit.facts, @given) }

// Where a player starts who comes with these facts, as far as the story leaves that open.
pub fn Flow.start(self, came_with: FactSet) -> Visit {
  claim @is_start(result)
  claim if @is_start(Visit { at: 0, facts: came_with }) { result.facts == came_with }

  Visit { at: 0, facts: with_marks(came_with, @given) }
}

pub type DeadEnd = runs_out | broken_jump | no_reply

pub fn Flow.is_reply(self, visit: Visit) -> Bool {
  require visit.at < @nodes.size

  @nodes[visit.at].otherwise is :not_offered(_)
}

pub fn Flow.permits(self, visit: Visit) -> Bool {
  require visit.at < @nodes.size

  meets(visit.facts, @nodes[visit.at].needs)
}

pub fn Flow.facts_after(self, visit: Visit) -> FactSet {
  require visit.at < @nodes.size

  if @permits(visit) { with_marks(visit.facts, @nodes[visit.at].sets) } else { visit.facts }
}

pub fn Flow.exit(self, visit: Visit) -> read Exit {
  require visit.at < @nodes.size

  if @permits(visit) { @nodes[visit.at].then } else { @nodes[visit.at].otherwise }
}

// Returns the visits that can come straight after this one.
pub fn Flow.next(self, visit: Visit) -> List<Visit> {
  require visit.at < @nodes.size
  claim every next in result { visit.at < next.at < @nodes.size }
  claim every next: Visit {
    result.has(next)
      == (@exit(visit) is :to(rows) and rows.has(next.at) and next.facts == @facts_after(visit))
  }

  :to(targets) = @exit(visit) else return []
  facts = @facts_after(visit)
  targets.map(at => Visit { at, facts })
}

// A menu that offers nothing counts once, at its first reply.
pub fn Flow.dead_end(self, visit: Visit) -> DeadEnd? {
  require visit.at < @nodes.size
  claim never panics

  match @exit(visit) {
    :to(_) | :ending => none
    :runs_out => :runs_out
    :broken_jump => :broken_jump
    :not_offered(menu) => {
      if menu.first() != visit.at { return none }
      if menu.any(at => @permits(Visit { at, facts: visit.facts })) { none } else { :no_reply }
    }
  }
}

// A route starts at the top with what a player can come with, and each visit follows from the one
// before.
pub spec fn is_route(flow: Flow, route: [Visit]) -> Bool {
  route.size > 0
    and flow.is_start(route[0])
    and (every visit in route { visit.at < flow.nodes.size })
    and (every step in 1..route.size { flow.next(route[step - 1]).has(route[step]) })
}
