import csv
import ./draft { ending, jump, line, reply, scene }
import ./examples { Seed, coin, grown_from, scripts, story_of }
import ./exports { as_csv, as_text, file_name }
import ./facts { yes }

fn two_ways_in() -> List<Script> {
  gate = scene("Gate", [
    reply("Knock", inside: [jump("Yard")]),
    reply("=Climb", inside: [line("Żaneta", "Rich — eh?", needs: [yes(coin)]), jump("Yard")]),
  ])
  yard = scene("Yard", [line("żaneta ", `Well, "hello".`, direction: "dry"), ending()])
  scripts(story_of([gate, yard]))
}

test "a character has one script, however the name is typed" {
  sizes =
    two_ways_in().map(script => "{script.character} {script.lines.size} {script.word_count()}")
  expect sizes == ["Player 2 2", "Żaneta 2 4"]
}

test "words that a no-break space joins are counted apart" {
  story = story_of([scene("Gate", [line("Ola", "Jest w\u{a0}domu i\u{202f}śpi.")])])
  expect scripts(story)[0].word_count() == 5
}

test "a shared line is there once, with every line that can lead to it" {
  expect as_text("Visit", two_ways_in()[1]) == """
    Visit
    Recording script for Żaneta

    == Gate ==

    L0005
      [Can never be heard]
      Rich — eh?

    == Yard ==

    L0008
      [After Player: Knock]
      [After Player: =Climb]
      (dry)
      Well, "hello".

    """
}

test "the sheet has a row for each line, and nothing that would run as a formula" {
  sheet = as_csv(two_ways_in())
  expect sheet.starts_with("\u{feff}")
  expect csv.rows(sheet, ';') == [
    ["ID", "Character", "Scene", "Line", "Direction", "Comes after", "Note"],
    ["L0002", "Player", "Gate", "Knock", "", "", ""],
    ["L0004", "Player", "Gate", "'=Climb", "", "", ""],
    ["L0005", "Żaneta", "Gate", "Rich — eh?", "", "", "Can never be heard"],
    ["L0008", "Żaneta", "Yard", `Well, "hello".`, "dry", "Player: Knock\nPlayer: =Climb", ""],
  ]
}

test "the scripts together have each spoken row once" (seeds: List<Seed>) {
  story = grown_from(seeds)
  recorded = scripts(story).flat_map(script => script.lines.map(line => line.row))
  expect recorded.sorted_by(row => row.id) == story.rows.filter(row => row.kind.is_spoken)
}

expect file_name("Prom / Błażej?", "csv") == "prom-błażej.csv"
expect file_name("…", "txt") == "untitled.txt"
