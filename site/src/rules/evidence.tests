import ./draft { ending, line, reply, rows_of, scene }
import ./examples { coin, lamp, letter }
import ./facts { no, yes }
import ./wiring { flow_of }

fn gate() -> Reach {
  rows = rows_of([
    scene("Gate", [
      reply("Read", sets: [yes(letter), yes(lamp)]),
      reply("Steal", sets: [yes(coin), yes(lamp)]),
      line("Guard", "Both?", needs: [yes(letter), yes(coin)], inside: [ending()]),
      line("Guard", "Lamp out.", sets: [no(lamp)]),
      ending(),
    ]),
  ])
  Reach(flow_of(rows, []))
}

fn column(fact: FactId) -> Text {
  List.filled_by(7, at => truth_on_arrival(gate(), at, fact)?.label else "-").join(" ")
}

expect column(letter) == "never never never sometimes - sometimes sometimes"
expect column(lamp) == "never never never always - always never"

test "two facts that are each sometimes true may never be true together" {
  expect can_happen(gate(), :arrives, 3) and not can_happen(gate(), :heard, 3)
  expect sample_route(gate(), :heard, 3) is none
}

test "there's a route for each side of a fact that's sometimes true" {
  (mark, reply) = each((yes(letter), 1), (no(letter), 2))
  route = sample_route(gate(), :arrives_with(mark), 6) else []
  expect route.map(visit => Int(visit.at)) == [0, reply, 3, 5, 6]
}

test "the row that reveals a fact isn't too early for it" {
  expect not can_happen(gate(), :too_early(letter), 1)
  expect can_happen(gate(), :too_early(letter), 2)
  expect not can_happen(gate(), :too_early(lamp), 5)
}
