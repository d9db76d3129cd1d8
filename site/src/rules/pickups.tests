import csv
import ./draft { ending, jump, line, reply, scene }
import ./examples { coin, scripts, story_of }
import ./exports { batch_as_csv, batch_as_text }
import ./facts { yes }
import ./ids { RowId, code_of, id_of }
import ./rows { Content }

// Two scenes have the same title, and the first starts with lines that aren't pickups.
fn gates() -> Story {
  var story = story_of([
    scene("Gate", [
      line("Ola", "\u{a0}"),
      line("Ola", "Rich!", needs: [yes(coin)]),
      line("Ola", "Stój!", direction: "ostro"),
      reply("Nie."),
      jump("Yard"),
    ]),
    scene("Yard", [line("ola", "…"), ending()]),
  ])
  story.rewrite(6, Content { text: "Gate" })
  story
}

test "a batch is written as a script is, with a note on each line" {
  var story = gates()
  expect send_pickups(edit story, scripts(story)[0])
  story.confirm_batch(0, Set.of([RowId { number: 4 }]))
  story.rewrite(3, Content { speaker: "Ola", text: "- Stój." })
  expect send_pickups(edit story, scripts(story)[0])
  expect batch_as_text(story.batches[0]) == """
    Test
    Recording script for Ola

    == Gate ==

    L0004
      [Was Ola (ostro): Stój!]
      [After Ola: (no words yet)]
      - Stój.

    == Gate ==

    L0008
      [New]
      [After Player: Nie.]
      …

    """

  sheet = batch_as_csv(story.batches[0])
  expect sheet.starts_with("\u{feff}")
    and csv.rows(sheet, ';') == [
      ["ID", "Character", "Scene", "Line", "Direction", "Comes after", "Note"],
      ["L0004", "Ola", "Gate", "'- Stój.", "", "Ola: (no words yet)", "Was Ola (ostro): Stój!"],
      ["L0008", "Ola", "Gate", "…", "", "Player: Nie.", "New"],
    ]
}

test "nothing is sent while a batch is open, or once it's all been recorded" {
  var story = gates()
  script = scripts(story)[0]
  expect send_pickups(edit story, script) and pickups_of(story, script).size == 2
  expect not send_pickups(edit story, script)
  story.confirm_batch(0, Set.of(story.rows.map(row => row.id)))
  expect story.recordings.size == 2 and not send_pickups(edit story, script)
}

test "a character with two batches from before names were joined is in the cast once" {
  var story = gates()
  expect send_pickups(edit story, scripts(story)[0])
  batches = ["Stary Jan", "Stary  Jan"].map(character => Batch { ..story.batches[0], character })
  earlier = Story.of("", story.facts, story.rows, batches: batches) else panic("it's sound")
  expect with_batches(earlier, scripts(earlier)).map(script => script.character)
    == ["Ola", "Player", "Stary Jan"]
}

test "cut lines are in order of prefix and then number" {
  codes = ["MB0002", "L10000", "AK0050", "L0004", "L9999", "A0070", "L0001"]
  recordings = codes
    .filter_map(code => id_of(code))
    .map(id => Recording { id, character: "Ola", words: "Tak." })
  story = Story.of("", gates().facts, gates().rows, recordings: recordings) else panic("it's sound")

  // L0004 is still a line, but L0001 is a scene.
  expect cut_lines(story).map(cut => code_of(cut.id)).join(" ")
    == "A0070 AK0050 L0001 L9999 L10000 MB0002"
}
