import ./rules/draft { ending, line, scene }
import ./rules/examples { coin, letter, story_of }
import ./rules/facts { no, yes }
import ./rules/wiring { flow_of }

test "an unreachable row is explained by what stops it" {
  gate = scene("Gate", [line("Ola", "Rich!", needs: [no(letter), yes(coin)]), ending(), ending()])
  story = story_of([gate, scene("Yard", [])])
  reach = Reach(flow_of(story.rows, story.facts))
  expect explain(story, reach, 1, :unreachable)
    == "It requires “Coin” true, and no route arrives that way."
  expect explain(story, reach, 3, :unreachable) == "No route gets this far."
  expect explain(story, reach, 4, :unreachable) == "No route jumps to this scene."
}
