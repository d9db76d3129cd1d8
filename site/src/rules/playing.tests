import ./draft { ending, line, reply, rows_of, scene }
import ./evidence { sample_route }
import ./examples { Seed, coin, grown_from, with_starts }
import ./facts { Start, nothing_true, yes }
import ./reach { Reach }
import ./wiring { flow_of }

fn played(chosen: [Size]) -> (List<Int>, Outcome) {
  rows = rows_of([
    scene("Gate", [
      reply("Steal", sets: [yes(coin)]),
      reply("Wait"),
      line("Guard", "Toll!"),
      reply("Pay", needs: [yes(coin)], inside: [ending()]),
      reply("Juggle", needs: [yes(coin)]),
    ]),
  ])
  flow = flow_of(rows, [])
  route = play(flow, nothing_true, chosen)
  (route.map(visit => Int(visit.at)), outcome(flow, route[route.size - 1]))
}

expect played([]) == ([0], :choosing)
expect played([1, 4]) == ([0, 1, 3, 4, 5], :ended)
expect played([1, 6]) == ([0, 1, 3, 6], :stuck(:runs_out))

test "a reply that isn't offered can't be chosen" {
  expect played([2, 4]) == ([0, 2, 3], :stuck(:no_reply))
}

test "whoever follows the route to a dead end gets stuck in just that way" (
  seeds: [Seed; 20],
  starts: [Start; 3],
) {
  story = each(grown_from(seeds), with_starts(grown_from(seeds), starts))
  reach = Reach(flow_of(story.rows, story.facts))
  for at in 0..reach.flow.nodes.size {
    for cause in DeadEnd.all {
      shown = sample_route(reach, :dead_end(cause), at) else continue
      route = play(reach.flow, shown[0].facts, replies_in(reach.flow, shown))
      expect outcome(reach.flow, route[route.size - 1]) == :stuck(cause)
    }
  }
}

test "a player's own facts count only where they're at Either" {
  story = with_starts(grown_from([]), [:known_false, :known_true, :either])
  (came_with, started) = each((u16(0), 0b10), (u16(1023), 0b10_0000_0010))
  expect play(flow_of(story.rows, story.facts), came_with, [])[0].facts == started
}
