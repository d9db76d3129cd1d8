import ./draft { ending, line, reply, rows_of, scene }
import ./examples { coin, letter }
import ./facts { yes }
import ./wiring { flow_of }

test "sets of facts stay apart where branches meet" {
  reach = Reach(flow_of(rows_of([
    scene("Gate", [
      reply("Read", sets: [yes(letter)]),
      reply("Steal", sets: [yes(coin)]),
      ending(),
    ]),
  ])))
  expect reach.visits(3).map(visit => visit.facts) == [0b01, 0b10]
  expect reach.route_to(Visit { at: 3, facts: 0b10 }).map(visit => visit.at) == [0, 2, 3]
}
