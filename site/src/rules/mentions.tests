import ./draft { line, reply, scene }
import ./examples { coin, letter, story_of }
import ./facts { no, yes }

fn finds(cues: Str, text: Str) -> Bool { has_cue(text, Fact { id: 0, name: "Any", cues }) }

test "a cue is a whole word or phrase, in any case" {
  expect finds("list", "„LIST?” — zapytała.")
  expect not finds("list", "W listopadzie.") and not finds("list", "A cellist.")
  expect finds("coin, old mill", "At the old  mill")
  expect not finds("old mill", "The mill is old.")
}

test "a star allows any ending" {
  expect finds("pierście*", each("PIERŚCIEŃ!", "Nie mam pierścienia.", "piers\u{301}cien\u{301}"))
  expect not finds("pierście*", "pierwszy")
}

test "a star counts after any word of a phrase, and before any kind of space" {
  expect finds("star* młyn*", "Przy starym młynie.")
  expect finds("pierście*\u{a0}, list", "Nie mam pierścienia.")
}

test "a character that can't be seen doesn't split a word" {
  unseen = each("\u{ad}", "\u{200b}", "\u{2060}")
  expect finds("pierście*", "Mój pier{unseen}ścień.") and finds("pier{unseen}ścień", "pierścień")
  expect not finds("list", "W list{unseen}opadzie.")
}

test "Polish letters are parts of words, and aren't the same as plain ones" {
  expect not finds("sad", "sąd") and not finds("ka", "łąka")
}

expect not finds(each("", " , ", "*"), "Anything at all")

test "the writer overrules the cues, and a scene's title mentions nothing" {
  story = story_of([scene("The letter", [line("Ola", "A letter!"), reply("To the letter.")])])
  var rows = copy story.rows
  rows[2].content.mentions = [no(letter), yes(coin)]
  expect mentions_in(rows, story.facts) == [[], [letter], [coin]]
}

test "a row mentions just the facts that the writer picks, whatever it says" {
  story = story_of([scene("Gate", [line("Ola", each("A letter!", "Hello."))])])
  var rows = copy story.rows
  choices: List<List<FactId>> = [[], [letter], [coin], [letter, coin]]
  for _ in 0..2 {
    wanted = choices[each(0..4)]
    set_mentioned(edit rows[1].content, story.facts, wanted)
    expect mentions_in(rows, story.facts)[1] == wanted
  }
}

// One word of a cue, and the word that a line has in its place.
data Pairing { stem: u8, has_star: Bool, has_ending: Bool, gap: u8 }

const stems: List<Text> = ["star", "młyn", "żółw"]
const gaps: List<Text> = [" ", "\u{a0}", " — ", "\n"]

test "a phrase is found if each word that has an ending has a star" (
  pairings: [Pairing; 3],
  last: u8,
) {
  used = pairings[..last % 3 + 1]
  var cue = "", text = "Przy "
  for pairing in used {
    (stem, gap) = (stems[pairing.stem % 3], gaps[pairing.gap % 4])
    cue.add(stem + (if pairing.has_star { "*" } else { "" }) + gap)
    text.add(unicode.upper(stem) + (if pairing.has_ending { "ami" } else { "" }) + gap)
  }

  expect finds("list, {cue}", text) == used.all(it => it.has_star or not it.has_ending)
}

type Move = write_cue | write_cue_again | write_no_cue | pick | dismiss

test "a pick lasts until it's dismissed, and a dismissal while the cue is in the words" (
  moves: List<Move>,
) {
  story = story_of([scene("Gate", [line("Ola", "Hello.")])])
  var rows = copy story.rows, is_cued = false, is_picked = false, is_dismissed = false
  for move in moves {
    edit content = rows[1].content
    match move {
      :write_cue => set_words(edit content, story.facts, "A letter!")
      :write_cue_again => set_words(edit content, story.facts, "My letter?")
      :write_no_cue => set_words(edit content, story.facts, "Hello.")
      :pick => set_mentioned(edit content, story.facts, [letter])
      :dismiss => set_mentioned(edit content, story.facts, [])
    }

    match move {
      :write_cue | :write_cue_again => is_cued = true
      :write_no_cue => (is_cued, is_dismissed) = (false, false)
      :pick => (is_picked, is_dismissed) = (is_picked or not is_cued, false)
      :dismiss => (is_picked, is_dismissed) = (false, is_cued)
    }

    expect mentions_in(rows, story.facts)[1].has(letter)
      == (is_picked or (is_cued and not is_dismissed))
  }
}
