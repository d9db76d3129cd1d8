import ./draft { line, scene }
import ./examples { coin, story_of }
import ./facts { yes }

test "a file whose facts don't add up is refused" {
  story = story_of([scene("Gate", [line("Ola", "Masz.", sets: [yes(coin)])])])
  expect read_story(json.encode(story)) == story
  (good, bad) = each(
    (`"fact":1`, `"fact":5`),
    (`"id":9`, `"id":1`),
    (`"id":9`, `"id":10`),
    (`"line"`, `"jump"`),
    (`"sets":[{`, `"sets":[{"fact":1,"value":false},{`),
    (`"needs":[]`, `"needs":[{"fact":1,"value":true}]`),
    (`"mentions":[]`, `"mentions":[{"fact":5,"value":true}]`),
  )
  expect read_story(json.encode(story).replace(good, bad)) is none
}
