// Turns an outline's nesting into a flow.
//
// - Rows play from top to bottom. One whose needs aren't met is skipped, with its whole branch.
// - Replies that are next to each other form a menu. After the chosen reply's branch, the
//   conversation goes on below the menu.
// - A scene is only left by a jump or an ending. It never runs on into the next one.
import ./facts { Fact, FactSet, Mark, max_facts, meets, no, yes }
import ./flow { Exit, Flow, Node, are_consistent, is_menu_within, leads_between }
import ./reading {
  can_come_with, is_jump_to, is_later_reply, is_scene_over, read_on, row_below, share_menu,
}
import ./story { is_outline }
import ./rows { Row, branch_end, is_well_nested, next_sibling, parent_of, previous_sibling }

pub fn flow_of(rows: [Row], facts: [Fact]) -> Flow {
  claim if is_outline(rows) { is_flow_of(result, rows, facts) }
  claim result.nodes.size == rows.size
  claim every at, row in rows {
    result.nodes[at].needs == row.content.needs and result.nodes[at].sets == row.content.sets
  }

  Flow(List.filled_by(rows.size, at => node_of(rows, at)), given_by(facts))
}

// An id that no fact has is false, so that it doesn't double the search.
fn given_by(facts: [Fact]) -> List<Mark> {
  claim are_consistent(result) and starts_as_set(result, facts)

  var given = List<Mark>()
  for id in 0..max_facts {
    if facts.any(fact => fact.id == id and fact.start == :known_true) {
      given.push(yes(id))
    } else if not facts.any(fact => fact.id == id and fact.start == :either) {
      given.push(no(id))
    }
  }

  given
}

// It starts, and each row leads, just as reading.stet says.
pub spec fn is_flow_of(flow: Flow, rows: [Row], facts: [Fact]) -> Bool {
  starts_as_set(flow.given, facts) and has_nodes_of(flow, rows)
}

spec fn starts_as_set(given: [Mark], facts: [Fact]) -> Bool {
  every true_ones: FactSet { meets(true_ones, given) == can_come_with(facts, true_ones) }
}

pub spec fn has_nodes_of(flow: Flow, rows: [Row]) -> Bool {
  flow.nodes.size == rows.size and every at in 0..rows.size { is_node_of(flow.nodes[at], rows, at) }
}

spec fn is_node_of(node: Node, rows: [Row], at: Size) -> Bool {
  require at < rows.size

  node.needs == rows[at].content.needs
    and node.sets == rows[at].content.sets
    and is_exit_if_played(node.then, rows, at)
    and is_exit_if_skipped(node.otherwise, rows, at)
}

spec fn is_exit_if_played(exit: Exit, rows: [Row], at: Size) -> Bool {
  require at < rows.size

  match rows[at].kind {
    :ending => exit is :ending
    :jump => match exit {
      :to(targets) => targets.size == 1
        and every scene: Size { targets.has(scene) == is_jump_to(rows, at, scene) }
      :broken_jump => every scene: Size { not is_jump_to(rows, at, scene) }
      else => false
    }
    :scene | :line | :reply => is_exit_to(exit, rows, row_below(rows, at, true))
  }
}

spec fn is_exit_if_skipped(exit: Exit, rows: [Row], at: Size) -> Bool {
  require at < rows.size

  if rows[at].kind != :reply { return is_exit_to(exit, rows, row_below(rows, at, false)) }
  exit is :not_offered(menu) and is_whole_menu(menu, rows) and menu.has(at)
}

spec fn is_exit_to(exit: Exit, rows: [Row], at: Size) -> Bool {
  if is_scene_over(rows, at) { return exit is :runs_out }
  :to(targets) = exit else return false
  if rows[at].kind == :reply { is_menu_from(targets, rows, at) } else { targets == [at] }
}

spec fn is_menu_from(menu: [Size], rows: [Row], first: Size) -> Bool {
  menu.first() == first and every at: Size { menu.has(at) == share_menu(rows, first, at) }
}

spec fn is_whole_menu(menu: [Size], rows: [Row]) -> Bool {
  menu.size > 0 and not is_later_reply(rows, menu[0]) and is_menu_from(menu, rows, menu[0])
}

// The exit leads further down than `after`, either to one row or to replies.
spec fn leads_on(rows: [Row], exit: Exit, after: Int) -> Bool {
  :to(targets) = exit else return true
  leads_between(exit, after, rows.size)
    and (targets.size == 1 or every at in targets { rows[at].kind == :reply })
}

fn node_of(rows: [Row], at: Size) -> Node {
  require at < rows.size
  claim leads_on(rows, result.then, at) and leads_on(rows, result.otherwise, at)
  claim is_menu_within(result.then, rows.size) and is_menu_within(result.otherwise, rows.size)
  claim (result.otherwise is :not_offered(_)) == (rows[at].kind == :reply)
  claim result.needs == rows[at].content.needs and result.sets == rows[at].content.sets
  claim if is_outline(rows) { is_node_of(result, rows, at) }

  row = rows[at]
  then: Exit = match row.kind {
    :ending => :ending
    :jump => if jump_target(rows, at) is some(scene) { :to([scene]) } else { :broken_jump }
    :scene | :line | :reply => if branch_end(rows, at) > at + 1 {
      enter(rows, at + 1)
    } else {
      leave(rows, at)
    }
  }

  otherwise: Exit = if row.kind == :reply {
    :not_offered(menu_of(rows, at))
  } else {
    leave(rows, at)
  }

  Node { needs: row.content.needs, sets: row.content.sets, then, otherwise }
}

// Returns none unless the jump names a scene that's further down.
pub fn jump_target(rows: [Row], at: Size) -> Size? {
  require at < rows.size
  claim if result is some(scene) { at < scene < rows.size }
  claim if is_outline(rows) {
    every scene: Size { (result == scene) == is_jump_to(rows, at, scene) }
  }

  target = try rows[at].content.target
  scene = try rows.find_where(row => row.id == target and row.kind == :scene)
  if scene > at { scene } else { none }
}

pub fn jumps_to(rows: [Row], scene: Size) -> List<Size> {
  List
    .filled_by(scene, at => Size(at))
    .filter(at => rows[at].kind == :jump and rows[at].content.target == rows[scene].id)
}

fn enter(rows: [Row], at: Size) -> Exit {
  require at < rows.size
  claim leads_on(rows, result, at - 1)
  claim if rows[at].kind != :scene { is_exit_to(result, rows, at) }

  if rows[at].kind == :reply { :to(replies_from(rows, at)) } else { :to([at]) }
}

// Where the conversation goes once the branch at `at` is over.
fn leave(rows: [Row], at: Size) -> Exit {
  require at < rows.size
  claim leads_on(rows, result, branch_end(rows, at) - 1) and result is not :not_offered(_)
  claim if is_well_nested(rows) {
    is_exit_to(result, rows, read_on(rows, branch_end(rows, at)))
  }

  if rows[at].kind == :scene { return :runs_out }
  if next_sibling(rows, at) is some(next) {
    is_same_menu = rows[at].kind == :reply and rows[next].kind == :reply
    return if is_same_menu { leave(rows, next) } else { enter(rows, next) }
  }

  leave(rows, parent_of(rows, at) else panic("every other row is inside a scene"))
}

// Returns all the replies that are offered together with the one at `at`.
pub fn menu_of(rows: [Row], at: Size) -> List<Size> {
  require at < rows.size
  claim if rows[at].kind == :reply { is_whole_menu(result, rows) and result.has(at) }

  var first = at
  while previous_sibling(rows, first) is some(above) and rows[above].kind == :reply {
    invariant if rows[at].kind == :reply { share_menu(rows, first, at) }

    first = above
  }

  replies_from(rows, first)
}

fn replies_from(rows: [Row], first: Size) -> List<Size> {
  require first < rows.size and rows[first].kind == :reply
  claim every at in result { first <= at < rows.size and rows[at].kind == :reply }
  claim is_menu_from(result, rows, first)

  var replies: List<Size> = [first], last = first
  while next_sibling(rows, last) is some(below) and rows[below].kind == :reply {
    invariant replies.first() == first and share_menu(rows, first, last)
    invariant every at: Size {
      replies.has(at) == (at <= last and share_menu(rows, first, at))
    }

    replies.push(below)
    last = below
  }

  replies
}
