// How an outline reads, as README.md's "How a conversation plays" says. Only claims use this file.
// It speaks of rows and facts alone, and mustn't call the code that it's there to check. The few
// helpers that it does call have claims of their own.
import ./evidence { Event }
import ./facts { Fact, FactId, FactSet, is_true, marked, meets, with_marks }
import ./flow { DeadEnd, Visit }
import ./rows { Row, branch_end }

// Two replies are in one menu if only more replies, and their branches, come between them.
pub spec fn share_menu(rows: [Row], upper: Int, lower: Int) -> Bool {
  0 <= upper <= lower < rows.size
    and rows[upper].depth == rows[lower].depth
    and every at in upper..lower + 1 {
      rows[at].depth > rows[upper].depth
        or (rows[at].depth == rows[upper].depth and rows[at].kind == :reply)
    }
}

pub spec fn is_later_reply(rows: [Row], at: Int) -> Bool {
  any upper in 0..at { share_menu(rows, upper, at) }
}

// Reading down from `at`, the first row that counts. A menu's later replies are passed over with
// their branches, since one above them has been chosen.
pub spec fn read_on(rows: [Row], at: Size) -> Size {
  require at <= rows.size
  claim at <= result <= rows.size and not is_later_reply(rows, result)
  decreases rows.size - at

  if is_later_reply(rows, at) { read_on(rows, branch_end(rows, at)) } else { at }
}

// The conversation goes into the branch of a row that plays, and around that of one that's skipped.
pub spec fn row_below(rows: [Row], at: Size, is_played: Bool) -> Size {
  require at < rows.size

  read_on(rows, if is_played { at + 1 } else { branch_end(rows, at) })
}

pub spec fn is_scene_over(rows: [Row], at: Size) -> Bool {
  at >= rows.size or rows[at].kind == :scene
}

pub spec fn is_jump_to(rows: [Row], jump: Size, scene: Size) -> Bool {
  jump < scene < rows.size
    and rows[scene].kind == :scene
    and rows[jump].content.target == rows[scene].id
}

pub spec fn plays(rows: [Row], visit: Visit) -> Bool {
  visit.at < rows.size and meets(visit.facts, rows[visit.at].content.needs)
}

pub spec fn facts_after(rows: [Row], visit: Visit) -> FactSet {
  if plays(rows, visit) {
    with_marks(visit.facts, rows[visit.at].content.sets)
  } else {
    visit.facts
  }
}

pub spec fn is_locked_reply(rows: [Row], visit: Visit) -> Bool {
  visit.at < rows.size and rows[visit.at].kind == :reply and not plays(rows, visit)
}

pub spec fn is_the_end(rows: [Row], visit: Visit) -> Bool {
  plays(rows, visit) and rows[visit.at].kind == :ending
}

pub spec fn is_jumping(rows: [Row], visit: Visit) -> Bool {
  plays(rows, visit) and rows[visit.at].kind == :jump
}

pub spec fn goes_on_below(rows: [Row], visit: Visit) -> Bool {
  not is_locked_reply(rows, visit) and not is_the_end(rows, visit) and not is_jumping(rows, visit)
}

pub spec fn can_follow(rows: [Row], visit: Visit, next: Visit) -> Bool {
  if visit.at >= rows.size or next.facts != facts_after(rows, visit) { return false }
  if is_jumping(rows, visit) { return is_jump_to(rows, visit.at, next.at) }
  below = row_below(rows, visit.at, plays(rows, visit))
  goes_on_below(rows, visit)
    and not is_scene_over(rows, below)
    and (next.at == below or share_menu(rows, below, next.at))
}

// Some player comes to the conversation with just these facts true: all those at True, and any of
// those at Either.
pub spec fn can_come_with(facts: [Fact], true_ones: FactSet) -> Bool {
  (every fact in facts { fact.start != :known_true or is_true(true_ones, fact.id) })
    and every id: FactId {
      if is_true(true_ones, id) {
        any fact in facts { fact.id == id and fact.start != :known_false }
      }
    }
}

pub spec fn is_playthrough(rows: [Row], facts: [Fact], route: [Visit]) -> Bool {
  rows.size > 0
    and route.size > 0
    and route[0].at == 0
    and can_come_with(facts, route[0].facts)
    and every step in 1..route.size { can_follow(rows, route[step - 1], route[step]) }
}

pub spec fn can_arrive(rows: [Row], facts: [Fact], visit: Visit) -> Bool {
  opaque

  any route: List<Visit> {
    is_playthrough(rows, facts, route) and route[route.size - 1] == visit
  }
}

pub spec fn is_stuck(rows: [Row], visit: Visit, cause: DeadEnd) -> Bool {
  require visit.at < rows.size

  match cause {
    :runs_out => goes_on_below(rows, visit)
      and is_scene_over(rows, row_below(rows, visit.at, plays(rows, visit)))
    :broken_jump => is_jumping(rows, visit)
      and every scene: Size { not is_jump_to(rows, visit.at, scene) }
    :no_reply => rows[visit.at].kind == :reply
      and not is_later_reply(rows, visit.at)
      and every at: Size {
        if share_menu(rows, visit.at, at) { not plays(rows, Visit { at, facts: visit.facts }) }
      }
  }
}

// The row is heard while the fact is false, and isn't the one that makes it true.
pub spec fn is_heard_without(rows: [Row], visit: Visit, fact: FactId) -> Bool {
  plays(rows, visit)
    and not is_true(visit.facts, fact)
    and marked(rows[visit.at].content.sets, fact) != true
}

pub spec fn occurs(rows: [Row], event: Event, visit: Visit) -> Bool {
  visit.at < rows.size and match event {
    :arrives => true
    :arrives_with(mark) => is_true(visit.facts, mark.fact) == mark.value
    :heard => plays(rows, visit)
    :dead_end(cause) => is_stuck(rows, visit, cause)
    :too_early(fact) => is_heard_without(rows, visit, fact)
  }
}

pub spec fn can_occur(rows: [Row], facts: [Fact], event: Event, at: Size) -> Bool {
  opaque

  any visit: Visit {
    visit.at == at and can_arrive(rows, facts, visit) and occurs(rows, event, visit)
  }
}
