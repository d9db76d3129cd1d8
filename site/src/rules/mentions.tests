import ./draft { line, reply, scene }
import ./examples { coin, letter, story_of }
import ./facts { no, yes }

fn finds(cues: Str, text: Str) -> Bool { has_cue(text, Fact { id: 0, name: "Any", cues }) }

test "a cue is a whole word or phrase, in any case" {
  expect finds("list", "„LIST?” — zapytała.")
  expect not finds("list", "W listopadzie.") and not finds("list", "A cellist.")
  expect finds("coin, old mill", "At the old  mill")
  expect not finds("old mill", "The mill is old.")
}

test "a star allows any ending" {
  expect finds("pierście*", each("PIERŚCIEŃ!", "Nie mam pierścienia.", "piers\u{301}cien\u{301}"))
  expect not finds("pierście*", "pierwszy")
}

test "a star counts after any word of a phrase, and before any kind of space" {
  expect finds("star* młyn*", "Przy starym młynie.")
  expect finds("pierście*\u{a0}, list", "Nie mam pierścienia.")
}

test "a character that can't be seen doesn't split a word" {
  unseen = each("\u{ad}", "\u{200b}", "\u{2060}")
  expect finds("pierście*", "Mój pier{unseen}ścień.") and finds("pier{unseen}ścień", "pierścień")
  expect not finds("list", "W list{unseen}opadzie.")
}

test "Polish letters are parts of words, and aren't the same as plain ones" {
  expect not finds("sad", "sąd") and not finds("ka", "łąka")
}

expect not finds(each("", " , ", "*"), "Anything at all")

test "the writer overrules the cues, and a scene's title mentions nothing" {
  story = story_of([scene("The letter", [line("Ola", "A letter!"), reply("To the letter.")])])
  var rows = copy story.rows
  rows[2].content.mentions = [no(letter), yes(coin)]
  expect mentions_in(rows, story.facts) == [[], [letter], [coin]]
}

test "a row mentions just the facts that the writer picks, whatever it says" {
  story = story_of([scene("Gate", [line("Ola", each("A letter!", "Hello."))])])
  var rows = copy story.rows
  choices: List<List<FactId>> = [[], [letter], [coin], [letter, coin]]
  for _ in 0..2 {
    wanted = choices[each(0..4)]
    set_mentioned(edit rows[1].content, story.facts, wanted)
    expect mentions_in(rows, story.facts)[1] == wanted
  }
}

// One word of a cue, and the word that a line has in its place.
data Pairing { stem: u8, has_star: Bool, has_ending: Bool, gap: u8 }

const stems: List<Text> = ["star", "młyn", "żółw"]
const gaps: List<Text> = [" ", "\u{a0}", " — ", "\n"]

test "a phrase is found if each word that has an ending has a star" (
  pairings: [Pairing; 3],
  last: u8,
) {
  used = pairings[..last % 3 + 1]
  var cue = "", text = "Przy "
  for pairing in used {
    (stem, gap) = (stems[pairing.stem % 3], gaps[pairing.gap % 4])
    cue.add(stem + (if pairing.has_star { "*" } else { "" }) + gap)
    text.add(unicode.upper(stem) + (if pairing.has_ending { "ami" } else { "" }) + gap)
  }

  expect finds("list, {cue}", text) == used.all(it => it.has_star or not it.has_ending)
}

test "a cue matches a new word only if that word, in that place, wasn't matched before" {
  (before, after, is_new) = each(
    ("ring", "ring, signet", true),
    ("ring", "signet", true),
    ("", "ring", true),
    ("ring", "ring*", true),
    ("ring the", "ring", true),
    ("ring", "ring the bell", true),
    ("ring", "ring, heron", false),
    ("ring", " RING,", false),
    ("ring*", "ring", false),
    ("ring the bell", "bell", false),
    ("signet", "sig*", false),
    ("ring", "", false),
  )
  (was, fact) = (Fact { id: 0, name: "", cues: before }, Fact { id: 0, name: "", cues: after })
  expect matches_new_word(was, fact, "Ring the bell. My ring, my rings, my signet!") == is_new
}

type Move = write(Pick) | direct(Pick) | set_cues(Pick) | rename(Pick) | pick | dismiss
type Pick = Int where 0 <= it < 5

const lines: List<Text> = ["Hello.", "A letter!", "A letter, ", "A note, a letter.", "Letters."]
const cue_lists: List<Text> = ["letter", "letter, note", "note", "letter*", ""]

// For each line and each list of cues, the words that are matched. It's worked out by hand.
const matched: List<List<Text>> = [
  ["", "", "", "", ""],
  ["letter", "letter", "", "letter", ""],
  ["letter", "letter", "", "letter", ""],
  ["letter", "note letter", "note", "letter", ""],
  ["", "", "", "letters", ""],
]

test "a pick lasts until it's dismissed, and a dismissal until there's something new to see" (
  moves: [Move; 24],
) {
  var story = story_of([scene("Gate", [line("Ola", "Hello.")])])
  var said: Pick = 0, cues: Pick = 0, is_picked = false, is_dismissed = false
  for move in moves {
    var content = story.rows[1].content
    match move {
      :write(pick) => content.text = lines[pick]
      :direct(pick) => content.direction = lines[pick]
      :set_cues(pick) => story.rewrite_fact(Fact { ..story.facts[0], cues: cue_lists[pick] })
      :rename(pick) => story.rewrite_fact(Fact { ..story.facts[0], name: lines[pick] })
      :pick => set_mentioned(edit content, story.facts, [letter])
      :dismiss => set_mentioned(edit content, story.facts, [])
    }

    if move is not (:set_cues(_) | :rename(_)) { story.rewrite(1, content) }

    seen = matched[said][cues].words().list()
    is_cued = not seen.is_empty()
    match move {
      :write(pick) => (said, is_dismissed) = (pick, is_dismissed and pick == said)
      :set_cues(pick) => {
        if matched[said][pick].words().list().any(word => not seen.has(word)) {
          is_dismissed = false
        }

        cues = pick
      }
      :pick => (is_picked, is_dismissed) = (is_picked or not is_cued, false)
      :dismiss => (is_picked, is_dismissed) = (false, is_cued or is_dismissed)
      :direct(_) | :rename(_) => {}
    }

    expect story.rows[1].content.mentions.has(no(letter)) == is_dismissed
    expect mentions_in(story.rows, story.facts)[1].has(letter)
      == (is_picked or (matched[said][cues] != "" and not is_dismissed))
  }
}
