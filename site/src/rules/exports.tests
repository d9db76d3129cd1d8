import ./draft { line, scene }
import ./examples { Seed, grown_from, scripts, story_of }
import ./rows { Content }
import ./story { Story }

// Words that a writer could paste, and that could pass for a file's own layout.
const pasted: List<Text> = [
  "Tak.",
  "",
  "Idź; już",
  `"Nie", rzekł.`,
  "As in\nL0002\nbut sadder",
  "a,b\r\nL0003",
]

fn story_with_pasted_words(seeds: [Seed]) -> Story {
  var story = grown_from(seeds)
  for at, seed in seeds {
    story.rewrite(at, Content { ..story.rows[at].content, text: pasted[seed.target % pasted.size] })
  }

  story
}

test "the text files together have one entry for each spoken row" (seeds: [Seed; 20]) {
  story = story_with_pasted_words(seeds)
  files = scripts(story).map(script => as_text(story.title, script)).join("")
  expect files.lines()
      .filter(line => ["AK0", "L0", "MB0"].any(start => line.starts_with(start)))
      .sorted()
      .join(" ")
    == story.rows.filter(row => row.kind.is_spoken).map(row => code_of(row.id)).sorted().join(" ")
}

test "the sheet has each spoken row's words once, beside its identifier" (seeds: [Seed; 20]) {
  story = story_with_pasted_words(seeds)
  sheet = csv.rows(as_csv(scripts(story)), ';')
  expect sheet[1..].map(cells => "{cells[0]} {cells[3]}").sorted()
    == story.rows
      .filter(row => row.kind.is_spoken)
      .map(row => "{code_of(row.id)} {row.content.text}")
      .sorted()
}

test "a cell that could run as a formula has a ' before it" {
  words = each("=1+1", "- Nie.", "+tak", "@Ola")
  story = story_of([scene("Gate", [line("Ola", words)])])
  expect csv.rows(as_csv(scripts(story)), ';')[1][3] == "'{words}"
}
