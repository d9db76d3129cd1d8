import ./draft { ending, line, reply, rows_of, scene }
import ./examples { coin, lamp, letter }
import ./facts { Fact, Start, max_facts, yes }
import ./wiring { flow_of }

test "sets of facts stay apart where branches meet" {
  reach = Reach(
    flow_of(
      rows_of([
        scene("Gate", [
          reply("Read", sets: [yes(letter)]),
          reply("Steal", sets: [yes(coin)]),
          ending(),
        ]),
      ]),
      [],
    )
  )
  expect reach.visits(3).map(visit => visit.facts) == [0b01, 0b10]
  expect reach.route_to(Visit { at: 3, facts: 0b10 }).map(visit => visit.at) == [0, 2, 3]
}

fn starts(facts: [Fact]) -> List<FactSet> {
  Reach(flow_of(rows_of([scene("Gate", [ending()])]), facts)).visits(0).map(visit => visit.facts)
}

fn starting(id: Int, start: Start) -> Fact { Fact { id, name: "", start } }

test "players come with every mix of the facts at Either, and with all those at True" {
  expect starts([]) == [0] and starts([starting(coin, :known_false)]) == [0]
  expect starts([starting(lamp, :either), starting(coin, :known_true), starting(letter, :either)])
    == [0b10, 0b11, 0b10_0000_0010, 0b10_0000_0011]
}

test "all ten facts can be at Either, or at True" {
  expect Set.of(starts(List.filled_by(max_facts, id => starting(id, :either)))).size == 1024
  expect starts(List.filled_by(max_facts, id => starting(id, :known_true))) == [1023]
}

test "an empty outline has no visits, however its facts start" {
  expect Reach(flow_of([], [starting(coin, each(Start.all))])).arrivals.is_empty()
}
