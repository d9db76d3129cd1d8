// Stories for the other tests to use.
import ./draft { Draft, rows_of }
import ./facts { Fact, Mark, Start }
import ./ids { Prefix, RowId }
import ./reach { Reach }
import ./rows { Content, Kind, Row }
import ./script { Script, scripts_of }
import ./story { Story }
import ./wiring { flow_of }

pub const letter = 0
pub const coin = 1
pub const lamp = 9

fn some_facts() -> List<Fact> {
  [
    Fact { id: letter, name: "Letter", cues: "letter" },
    Fact { id: coin, name: "Coin" },
    Fact { id: lamp, name: "Lamp" },
  ]
}

pub fn story_of(scenes: [Draft]) -> Story {
  Story.of("Test", some_facts(), rows_of(scenes)) else panic("the drafts aren't well nested")
}

pub fn scripts(story: Story) -> List<Script> {
  scripts_of(story, Reach(flow_of(story.rows, story.facts)))
}

// What a generated row is made from.
pub data Seed { kind: u8, depth: u8, target: u8, needs: u8, sets: u8, mentions: u8 }

const writers: List<Prefix> = ["AK", "L", "MB"]
const likely_kinds: List<Kind> = [:line, :reply, :line, :reply, :reply, :jump, :scene, :ending]

// Three writers take turns, so each number belongs to three rows.
pub fn grown_id(at: Size) -> RowId { RowId { prefix: writers[at % 3], number: at / 3 + 1 } }

// Any seeds make a story, whose jumps may lead forward, backward or nowhere.
pub fn grown_from(seeds: [Seed]) -> Story {
  var rows: List<Row> = [Row { id: grown_id(0), depth: 0, kind: :scene, content: Content {} }]
  for seed in seeds {
    above = rows[rows.size - 1]
    kind = likely_kinds[seed.kind % 8]
    deepest = above.depth + (if above.kind.holds_rows { 1 } else { 0 })
    depth = if kind == :scene { 0 } else { max(1, deepest - seed.depth % 3) }
    content = if kind == :scene { Content {} } else { content_from(seed, kind) }
    rows.push(Row { id: grown_id(rows.size), depth, kind, content })
  }

  scenes = rows.filter(row => row.kind == :scene).map(row => row.id)
  for at, seed in seeds {
    rows[at + 1].content.target = scenes.get(seed.target % (scenes.size + 1))
  }

  Story.of("Grown", some_facts(), rows) else panic("each row fits under the one above")
}

// It opens with three replies that each set another fact, so the rows below are reached with facts
// that are only sometimes true.
pub fn grown_below_a_menu(seeds: [Seed]) -> Story {
  line = Seed { kind: 0, depth: 1, target: 0, needs: 0, sets: 0, mentions: 0 }
  var opening = [u8(1), 3, 5].map(sets => Seed { ..line, kind: 1, sets })
  opening.push(line)
  grown_from(opening + seeds)
}

// The starts are the letter's, the coin's and the lamp's.
pub fn with_starts(take story: Story, starts: [Start; 3]) -> Story {
  for at, fact in some_facts() { story.rewrite_fact(Fact { ..fact, start: starts[at] }) }
  story
}

fn content_from(seed: Seed, kind: Kind) -> Content {
  Content {
    speaker: ["Żaneta", "żaneta ", "Olek", "", "Player"][seed.target % 5],
    needs: marks_from(seed.needs),
    sets: if kind.is_spoken { marks_from(seed.sets) } else { [] },
    mentions: marks_from(seed.mentions),
  }
}

fn marks_from(seed: u8) -> List<Mark> {
  match seed % 10 {
    1 | 2 => [Mark { fact: letter, value: seed % 2 == 1 }]
    3 | 4 => [Mark { fact: coin, value: seed % 2 == 1 }]
    5 | 6 => [Mark { fact: coin, value: false }, Mark { fact: lamp, value: seed % 2 == 1 }]
    else => []
  }
}
