// Turns an outline's nesting into a flow.
//
// - Rows play from top to bottom. One whose needs aren't met is skipped, with its whole branch.
// - Replies that are next to each other form a menu. After the chosen reply's branch, the
//   conversation goes on below the menu.
// - A scene is only left by a jump or an ending. It never runs on into the next one.
import ./flow { Exit, Flow, Node, leads_between }
import ./rows { Row, branch_end, next_sibling, parent_of, previous_sibling }

pub fn flow_of(rows: [Row]) -> Flow {
  claim result.nodes.size == rows.size
  claim every at, row in rows {
    result.nodes[at].needs == row.content.needs and result.nodes[at].sets == row.content.sets
  }

  Flow(List.filled_by(rows.size, at => node_of(rows, at)))
}

// The exit leads further down than `after`, either to one row or to replies.
spec fn leads_on(rows: [Row], exit: Exit, after: Int) -> Bool {
  :to(targets) = exit else return true
  leads_between(exit, after, rows.size)
    and (targets.size == 1 or every at in targets { rows[at].kind == :reply })
}

fn node_of(rows: [Row], at: Size) -> Node {
  require at < rows.size
  claim leads_on(rows, result.then, at) and leads_on(rows, result.otherwise, at)
  claim (result.otherwise is :not_offered(_)) == (rows[at].kind == :reply)
  claim result.needs == rows[at].content.needs and result.sets == rows[at].content.sets

  row = rows[at]
  then: Exit = match row.kind {
    :ending => :ending
    :jump => if jump_target(rows, at) is some(scene) { :to([scene]) } else { :broken_jump }
    :scene | :line | :reply => if branch_end(rows, at) > at + 1 {
      enter(rows, at + 1)
    } else {
      leave(rows, at)
    }
  }

  otherwise: Exit = if row.kind == :reply {
    :not_offered(menu_of(rows, at))
  } else {
    leave(rows, at)
  }

  Node { needs: row.content.needs, sets: row.content.sets, then, otherwise }
}

// Returns none unless the jump names a scene that's further down.
pub fn jump_target(rows: [Row], at: Size) -> Size? {
  require at < rows.size
  claim if result is some(scene) { at < scene < rows.size }

  target = try rows[at].content.target
  scene = try rows.find_where(row => row.id == target and row.kind == :scene)
  if scene > at { scene } else { none }
}

pub fn jumps_to(rows: [Row], scene: Size) -> List<Size> {
  List
    .filled_by(scene, at => Size(at))
    .filter(at => rows[at].kind == :jump and rows[at].content.target == rows[scene].id)
}

fn enter(rows: [Row], at: Size) -> Exit {
  require at < rows.size
  claim leads_on(rows, result, at - 1)

  if rows[at].kind == :reply { :to(replies_from(rows, at)) } else { :to([at]) }
}

// Where the conversation goes once the branch at `at` is over.
fn leave(rows: [Row], at: Size) -> Exit {
  require at < rows.size
  claim leads_on(rows, result, branch_end(rows, at) - 1) and result is not :not_offered(_)

  if rows[at].kind == :scene { return :runs_out }
  if next_sibling(rows, at) is some(next) {
    is_same_menu = rows[at].kind == :reply and rows[next].kind == :reply
    return if is_same_menu { leave(rows, next) } else { enter(rows, next) }
  }

  leave(rows, parent_of(rows, at) else panic("every other row is inside a scene"))
}

// Returns all the replies that are offered together with the one at `at`.
pub fn menu_of(rows: [Row], at: Size) -> List<Size> {
  require at < rows.size

  var first = at
  while previous_sibling(rows, first) is some(above) and rows[above].kind == :reply {
    first = above
  }

  replies_from(rows, first)
}

fn replies_from(rows: [Row], first: Size) -> List<Size> {
  require first < rows.size and rows[first].kind == :reply
  claim every at in result { first <= at < rows.size and rows[at].kind == :reply }

  var replies: List<Size> = [first], last = first
  while next_sibling(rows, last) is some(below) and rows[below].kind == :reply {
    replies.push(below)
    last = below
  }

  replies
}
