import ./draft { ending, line, reply, scene }
import ./examples { Seed, coin, grown_from, letter, story_of }
import ./facts { no, yes }
import ./ids { code_of, id_of }

fn gate() -> Story {
  story_of([
    scene("Gate", [
      reply("Knock", sets: [yes(letter), yes(coin)], inside: [line("Guard", "Who's there?")]),
      ending(needs: [yes(coin)]),
    ]),
    scene("Yard", []),
  ])
}

fn ids_and_depths(story: Story) -> List<(Int, Int)> {
  story.rows.map(row => (row.id.number, Int(row.depth)))
}

test "a branch moves as a whole, and keeps its identifiers" {
  var story = gate()
  expect story.move(1, Place { at: 5, depth: 1 })
  expect ids_and_depths(story) == [(1, 0), (4, 1), (5, 0), (2, 1), (3, 2)]
  expect story.move(4, Place { at: 1, depth: 1 })
  expect ids_and_depths(story) == [(1, 0), (3, 1), (4, 1), (5, 0), (2, 1)]
}

test "a branch can't go inside itself, under an ending or outside every scene" {
  var story = gate()
  (at, depth) = each((2, 2), (4, 2), (4, 0), (0, 1))
  expect not story.move(1, Place { at, depth }) and story == gate()
}

test "a row can't come between a reply and its line, and take that line for its own" {
  var story = gate()
  expect story.insert(Place { at: 2, depth: 1 }, :line, Content {}, "L") is none
  expect not story.move(4, Place { at: 3, depth: 0 }) and story == gate()
}

test "the identifier of a deleted or an undone row isn't used again" {
  var story = gate()
  story.remove(4)
  earlier = story
  expect story.insert(Place { at: 1, depth: 1 }, :line, Content {}, "AK") == id_of("AK0006")
  story.restore(earlier)
  expect story.insert(Place { at: 1, depth: 1 }, :line, Content {}, "MB") == id_of("MB0007")
}

test "a new fact doesn't inherit the marks of a deleted one" {
  var story = gate()
  story.remove_fact(coin)
  expect story.add_fact("Rope") == coin
  expect story.rows[1].content.sets == [yes(letter)] and story.rows[3].content.needs.is_empty()
}

test "marks don't make sense on the wrong kind of row, twice, or about no fact" {
  story = gate()
  (at, content) = each(
    (0, Content { needs: [yes(coin)] }),
    (3, Content { sets: [yes(coin)] }),
    (1, Content { sets: [yes(coin), no(coin)] }),
    (1, Content { mentions: [yes(5)] }),
  )
  expect not makes_sense(story.rows[at].kind, content, story.facts)
}

test "a story has up to ten facts" {
  var story = gate()
  for _ in 3..10 { expect story.add_fact("More") is not none }
  expect story.add_fact("Too many") is none
}

test "a story reads back from JSON" (seeds: List<Seed>) {
  story = grown_from(seeds)
  expect json.try_decode<Story>(json.encode(story)) == story
}

test "JSON that breaks a story's rules is refused" {
  (good, bad) =
    each((`"id":3`, `"id":2`), (`"next_id":6`, `"next_id":5`), (`"depth":2`, `"depth":3`))
  expect json.try_decode<Story>(json.encode(gate()).replace(good, bad)) is none
}

test "marks are known if there's one for each fact that they're about" {
  facts = gate().facts
  for code in 0..1000 {
    marks = [yes(code % 10), no(code / 10 % 10), yes(code / 100)]
    for count in 0..=3 {
      covered = facts.count(fact => marks[..count].any(mark => mark.fact == fact.id))
      expect are_known(marks[..count], facts) == (covered == count)
    }
  }
}

test "a new story's rows have the writer's prefix" {
  var story = gate()
  story.start_over("AK")
  expect story.rows.map(row => code_of(row.id)) == ["AK0006", "AK0007", "AK0008"]
}
