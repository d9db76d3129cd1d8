// How an outline reads, as README.md's "How a conversation plays" says. Only claims use this file.
// It speaks of rows alone, and mustn't call the code that it's there to check.
import ./rows { Row, branch_end }

// Two replies are in one menu if only more replies, and their branches, come between them.
pub spec fn share_menu(rows: [Row], upper: Int, lower: Int) -> Bool {
  0 <= upper <= lower < rows.size
    and rows[upper].depth == rows[lower].depth
    and every at in upper..lower + 1 {
      rows[at].depth > rows[upper].depth
        or (rows[at].depth == rows[upper].depth and rows[at].kind == :reply)
    }
}

pub spec fn is_later_reply(rows: [Row], at: Int) -> Bool {
  any upper in 0..at { share_menu(rows, upper, at) }
}

// Reading down from `at`, the first row that counts. A menu's later replies are passed over with
// their branches, since one above them has been chosen.
pub spec fn read_on(rows: [Row], at: Size) -> Size {
  require at <= rows.size
  claim at <= result <= rows.size and not is_later_reply(rows, result)
  decreases rows.size - at

  if is_later_reply(rows, at) { read_on(rows, branch_end(rows, at)) } else { at }
}

// The conversation goes into the branch of a row that plays, and around that of one that's skipped.
pub spec fn row_below(rows: [Row], at: Size, plays: Bool) -> Size {
  require at < rows.size

  read_on(rows, if plays { at + 1 } else { branch_end(rows, at) })
}

pub spec fn is_scene_over(rows: [Row], at: Size) -> Bool {
  at >= rows.size or rows[at].kind == :scene
}

pub spec fn is_jump_to(rows: [Row], jump: Size, scene: Size) -> Bool {
  jump < scene < rows.size
    and rows[scene].kind == :scene
    and rows[jump].content.target == rows[scene].id
}
