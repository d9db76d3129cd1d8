import csv
import unicode
import ./draft { ending, jump, line, reply, scene }
import ./examples { Seed, coin, grown_from, scripts, story_of }
import ./exports { as_csv, as_text, file_name }
import ./facts { yes }

fn two_ways_in() -> List<Script> {
  gate = scene("Gate", [
    reply("Knock", inside: [jump("Yard")]),
    reply("=Climb", inside: [line("Żaneta", "Rich — eh?", needs: [yes(coin)]), jump("Yard")]),
  ])
  yard = scene("Yard", [line("żaneta ", `Well, "hello".`, direction: "dry"), ending()])
  scripts(story_of([gate, yard]))
}

test "a character has one script, however the name is typed" {
  sizes = two_ways_in().map(script => "{script.name} {script.takes.size} {script.word_count()}")
  expect sizes == ["Player 2 2", "Żaneta 2 4"]
}

// How one letter of a name is typed, and what's pasted in before it.
data Typing { is_upper: Bool, is_decomposed: Bool, unseen: u8, space: u8 }

const names: List<Text> = ["Stary Jan", "StaryJan", "Star yJan", "Błażej", "Błazej", "Blazej", ""]
const spaces: List<Text> = [" ", "  ", "\u{a0}", "\t", "\u{2009}\u{202f}", " \u{200b} ", "\u{3000}"]

const unseen: List<Text> = [
  "",
  "\u{ad}",
  "\u{200b}",
  "\u{200d}",
  "\u{200e}",
  "\u{2060}",
  "\u{fe0f}",
  "\u{feff}",
  "\u{0}",
  "\u{7f}",
]

fn typed(name: Str, typings: [Typing]) -> Text {
  var text = ""
  for at, char in " {name} ".chars.list() {
    typing = typings[at]
    hidden = unseen[typing.unseen % unseen.size]
    letter = if typing.is_upper { unicode.upper("{char}") } else { "{char}" }
    shown = if char == ' ' { spaces[typing.space % spaces.size] } else { letter }
    for part in (if typing.is_decomposed { unicode.nfd(shown) } else { shown }).chars {
      text.add("{hidden}{part}")
    }
  }

  text
}

test "two names have one script if, and only if, they read the same" (
  one: [Typing; 11],
  other: [Typing; 11],
) {
  for name in names {
    for other_name in names {
      lines = [line(typed(name, one), "Tak."), line(typed(other_name, other), "Nie.")]
      cast = scripts(story_of([scene("Gate", lines)]))
      expect cast.size == (if name == other_name { 1 } else { 2 })
      expect (cast[0].name == "Unassigned") == name.is_empty()
    }
  }
}

test "words that a no-break space joins are counted apart" {
  story = story_of([scene("Gate", [line("Ola", "Jest w\u{a0}domu i\u{202f}śpi.")])])
  expect scripts(story)[0].word_count() == 5
}

test "a shared line is there once, with every line that can lead to it" {
  expect as_text("Visit", two_ways_in()[1]) == """
    Visit
    Recording script for Żaneta

    == Gate ==

    L0005
      [Can never be heard]
      Rich — eh?

    == Yard ==

    L0008
      [After Player: Knock]
      [After Player: =Climb]
      (dry)
      Well, "hello".

    """
}

test "the sheet has a row for each line, and nothing that would run as a formula" {
  sheet = as_csv(two_ways_in())
  expect sheet.starts_with("\u{feff}")
  expect csv.rows(sheet, ';') == [
    ["ID", "Character", "Scene", "Line", "Direction", "Comes after", "Note"],
    ["L0002", "Player", "Gate", "Knock", "", "", ""],
    ["L0004", "Player", "Gate", "'=Climb", "", "", ""],
    ["L0005", "Żaneta", "Gate", "Rich — eh?", "", "", "Can never be heard"],
    ["L0008", "Żaneta", "Yard", `Well, "hello".`, "dry", "Player: Knock\nPlayer: =Climb", ""],
  ]
}

test "the scripts together have each spoken row once" (seeds: List<Seed>) {
  story = grown_from(seeds)
  recorded = scripts(story).flat_map(script => script.takes.map(line => line.row))
  expect recorded.sorted_by(row => row.id) == story.rows.filter(row => row.kind.is_spoken)
}

expect file_name("Prom / Błażej?", "csv") == "prom-błażej.csv"
expect file_name("…", "txt") == "untitled.txt"
