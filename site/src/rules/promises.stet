// What the page tells a writer, claimed in terms of the outline alone, as reading.stet reads it.
import ./agreement { events_agree, possibilities_agree, routes_agree, steps_agree }
import ./evidence { Event, sample_route, truth_on_arrival }
import ./facts { Fact, FactId, FactSet, Mark, is_true, nothing_true, with_mark }
import ./flow { DeadEnd, Flow, Visit }
import ./playing { outcome, play }
import ./problems { Problem, problems_at }
import ./reach { Reach }
import ./reading {
  can_arrive, can_come_with, can_follow, can_occur, facts_after, goes_on_below, is_heard_without,
  is_jump_to, is_jumping, is_locked_reply, is_playthrough, is_stuck, is_the_end, occurs, plays,
  row_below, share_menu,
}
import ./rows { Row }
import ./story { Story }
import ./wiring { flow_of, has_nodes_of, is_flow_of }

// So the rest of this file applies to every story.
pub proof fn every_story_has_its_flow(story: Story) {
  claim if flow_of(story.rows, story.facts) returns flow {
    is_flow_of(flow, story.rows, story.facts)
  }
}

// Every player comes with a fact as it's set, or for Either with both, whatever their other facts.
pub proof fn starts_are_as_set(story: Story, fact: Fact, true_ones: FactSet, value: Bool) {
  require story.facts.has(fact) and can_come_with(story.facts, true_ones)
  claim match fact.start {
    :known_false => not is_true(true_ones, fact.id)
    :known_true => is_true(true_ones, fact.id)
    :either => can_come_with(story.facts, with_mark(true_ones, Mark { fact: fact.id, value }))
  }
}

// So a story from before facts had a start has just the routes that it had.
pub proof fn false_facts_start_one_way(facts: [Fact], true_ones: FactSet) {
  require every fact in facts { fact.start == :known_false }
  claim can_come_with(facts, true_ones) == (true_ones == nothing_true)
}

// Setting a fact to Either never loses a line that could be heard, or hides a dead end or a mention
// that's too early.
pub proof fn either_hides_nothing(
  rows: [Row],
  facts: [Fact],
  changed: Size,
  event: Event,
  at: Size,
) {
  require changed < facts.size and can_occur(rows, facts, event, at)

  spec opened = facts.with_item_at(changed, Fact { ..facts[changed], start: :either })
  claim can_occur(rows, opened, event, at)
}

pub proof fn problems_are_exact(
  rows: [Row],
  facts: [Fact],
  reach: Reach,
  at: Size,
  mentioned: [FactId],
  problem: Problem,
) {
  require is_flow_of(reach.flow, rows, facts) and at < rows.size
  claim if problems_at(reach, at, mentioned) returns found {
    found.has(problem) == match problem {
      :unreachable => not can_occur(rows, facts, :heard, at)
      :dead_end(cause) => can_occur(rows, facts, :dead_end(cause), at)
      :too_early(fact) => mentioned.has(fact) and can_occur(rows, facts, :too_early(fact), at)
    }
  }

  possibilities_agree(reach.flow, rows, facts, :heard, at)
  possibilities_agree(reach.flow, rows, facts, problem.event(), at)
}

pub proof fn evidence_is_real(rows: [Row], facts: [Fact], reach: Reach, event: Event, at: Size) {
  require is_flow_of(reach.flow, rows, facts) and at < rows.size
  claim if sample_route(reach, event, at) returns found {
    match found {
      some(route) => is_playthrough(rows, facts, route)
        and route.last() is some(last)
        and last.at == at
        and occurs(rows, event, last)
      none => not can_occur(rows, facts, event, at)
    }
  }

  possibilities_agree(reach.flow, rows, facts, event, at)
  if sample_route(reach, event, at) is some(route) {
    routes_agree(reach.flow, rows, facts, route)
    events_agree(reach.flow, rows, event, route[route.size - 1])
  }
}

// The route that's offered for a problem ends by showing that problem.
pub proof fn evidence_fits_its_problem(rows: [Row], problem: Problem, last: Visit) {
  require last.at < rows.size
  claim occurs(rows, problem.event(), last) == match problem {
    :dead_end(cause) => is_stuck(rows, last, cause)
    :too_early(fact) => is_heard_without(rows, last, fact)
    :unreachable => true  // Whichever route arrives, the row is passed over.
  }
}

pub proof fn lanes_are_exact(rows: [Row], facts: [Fact], reach: Reach, at: Size, mark: Mark) {
  require is_flow_of(reach.flow, rows, facts) and at < rows.size
  claim if truth_on_arrival(reach, at, mark.fact) returns truth {
    can_occur(rows, facts, :arrives_with(mark), at) == match truth {
      some(:always_true) => mark.value
      some(:sometimes_true) => true
      some(:never_true) => not mark.value
      none => false
    }
  }

  possibilities_agree(reach.flow, rows, facts, :arrives_with(mark), at)
}

// The three kinds of dead end are all that there are: in a story that has none, a player always has
// a way on, until an ending.
pub proof fn nobody_is_stranded(story: Story, visit: Visit) {
  spec rows = story.rows
  spec facts = story.facts

  require can_arrive(rows, facts, visit) and not is_locked_reply(rows, visit)
  require every at: Size {
    every cause: DeadEnd { not can_occur(rows, facts, :dead_end(cause), at) }
  }

  claim is_the_end(rows, visit) or has_way_on(rows, visit)

  prove visit.at < rows.size
  prove not occurs(rows, :dead_end(:runs_out), visit)
    and not occurs(rows, :dead_end(:broken_jump), visit)
  after = facts_after(rows, visit)
  if goes_on_below(rows, visit) {
    below = Visit { at: row_below(rows, visit.at, plays(rows, visit)), facts: after }
    arrives_next(story, visit, below)
    prove not can_occur(rows, facts, :dead_end(:no_reply), below.at)
    prove not occurs(rows, :dead_end(:no_reply), below)

    // So if that's a menu, one of its replies is on offer, and any of them can come next.
    prove every at: Size {
      if share_menu(rows, below.at, at) { can_follow(rows, visit, Visit { at, facts: after }) }
    }
  } else if is_jumping(rows, visit) {
    prove every at: Size {
      if is_jump_to(rows, visit.at, at) { can_follow(rows, visit, Visit { at, facts: after }) }
    }
  }
}

proof fn arrives_next(story: Story, visit: Visit, next: Visit) {
  spec rows = story.rows
  spec facts = story.facts

  require can_arrive(rows, facts, visit) and can_follow(rows, visit, next)

  claim can_arrive(rows, facts, next)

  prove every route: List<Visit> {
    if is_playthrough(rows, facts, route) and route[route.size - 1] == visit {
      can_arrive(rows, facts, next)
    }
  } by {
    // A route only goes down, so it still fits in a List with one more visit.
    prove every step in 1..route.size { route[step - 1].at < route[step].at }
    prove every step in 0..route.size { step <= route[step].at }
    prove is_playthrough(rows, facts, route + [next])
  }
}

spec fn has_way_on(rows: [Row], visit: Visit) -> Bool {
  any next: Visit {
    can_follow(rows, visit, next) and not is_locked_reply(rows, next)
  }
}

// Someone who plays by hand is told that it's over only at an ending, and that they're stuck only
// if there's no way on.
pub proof fn outcomes_are_exact(
  rows: [Row],
  flow: Flow,
  came_with: FactSet,
  chosen: [Size],
  last: Visit,
) {
  require has_nodes_of(flow, rows) and rows.size > 0 and rows[0].kind == :scene
  require play(flow, came_with, chosen) returns _ and play(flow, came_with, chosen).last() == last
  claim if outcome(flow, last) returns told {
    (told == :ended) == is_the_end(rows, last) and (told == :choosing) == has_way_on(rows, last)
  }

  prove last.at < rows.size and not is_locked_reply(rows, last)
  prove every next in flow.next(last) { flow.is_reply(next) }
  prove every next in flow.next(last) { flow.permits(next) == not is_locked_reply(rows, next) }
  prove every next: Visit { flow.next(last).has(next) == can_follow(rows, last, next) } by {
    steps_agree(flow, rows, last, next)
  }
}
