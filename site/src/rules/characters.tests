import ./draft { line, scene }
import ./examples { scripts, story_of }

// How one letter of a name is typed, and what's pasted in before it.
data Typing { is_upper: Bool, is_decomposed: Bool, unseen: u8, space: u8 }

const names: List<Text> = ["Stary Jan", "StaryJan", "Star yJan", "Błażej", "Błazej", "Blazej", ""]

const spaces: List<Text> = [" ", "  ", "\u{a0}", "\t", "\u{2009}\u{202f}", " \u{200b} ", "\u{3000}"]

const unseen: List<Text> = [
  "",
  "\u{ad}",
  "\u{200b}",
  "\u{200d}",
  "\u{200e}",
  "\u{2060}",
  "\u{fe0f}",
  "\u{feff}",
  "\u{0}",
  "\u{7f}",
]

fn typed(name: Str, typings: [Typing]) -> Text {
  var text = ""
  for at, char in " {name} ".chars.list() {
    typing = typings[at]
    hidden = unseen[typing.unseen % unseen.size]
    letter = if typing.is_upper { unicode.upper("{char}") } else { "{char}" }
    shown = if char == ' ' { spaces[typing.space % spaces.size] } else { letter }
    for part in (if typing.is_decomposed { unicode.nfd(shown) } else { shown }).chars {
      text.add("{hidden}{part}")
    }
  }

  text
}

test "two names have one script if, and only if, they read the same" (
  one: [Typing; 11],
  other: [Typing; 11],
) {
  for name in names {
    for other_name in names {
      lines = [line(typed(name, one), "Tak."), line(typed(other_name, other), "Nie.")]
      cast = scripts(story_of([scene("Gate", lines)]))
      expect cast.size == (if name == other_name { 1 } else { 2 })
      expect (cast[0].character == "Unassigned") == name.is_empty()
    }
  }
}
