// Which facts a line mentions. A fact's cue words find most mentions, and the writer can overrule
// them on any row.
import unicode
import ./facts { Fact, FactId, marked, set_mark }
import ./rows { Content, Row }

data CueWord { letters: Text, takes_any_ending: Bool = false }

type Cues { fact: FactId, phrases: List<List<CueWord>> }

fn cues_of(fact: Fact) -> Cues {
  claim result.fact == fact.id

  phrases = fact.cues.split(',').list().map(phrase_of).filter(phrase => not phrase.is_empty())
  Cues { fact: fact.id, phrases }
}

// A word that's followed by * takes any ending, since Polish inflects its nouns and adjectives:
// "star* młyn*" finds both "stary młyn" and "starym młynie".
fn phrase_of(cue: Str) -> List<CueWord> {
  var phrase = List<CueWord>()
  for piece in cue.split('*') {
    if not phrase.is_empty() { phrase[phrase.size - 1].takes_any_ending = true }
    for letters in words_of(piece) { phrase.push(CueWord { letters }) }
  }

  phrase
}

// Returns the words in lower case, without what can't be seen, such as a pasted soft hyphen.
fn words_of(text: Str) -> List<Text> {
  var words = List<Text>(), word = ""
  for char in unicode.lower(unicode.nfc(text)).chars {
    if unicode.is_default_ignorable(char) { continue }
    if unicode.is_word_char(char) {
      word.push_char(char)
    } else if not word.is_empty() {
      words.push(replace(edit word, ""))
    }
  }

  if not word.is_empty() { words.push(word) }
  words
}

fn has_cue(text: Str, fact: Fact) -> Bool { cues_of(fact).are_in(words_of(text)) }

// Whether a fact's cues now match a word of the text that they didn't match before. The same word
// in another place counts as another.
pub fn matches_new_word(before: Fact, after: Fact, text: Str) -> Bool {
  if before.cues == after.cues { return false }
  words = words_of(text)
  were_matched = cues_of(before).positions_in(words)
  cues_of(after).positions_in(words).any(at => not were_matched.has(at))
}

fn Cues.are_in(self, words: [Text]) -> Bool {
  @phrases.any(phrase => find_phrase(words, phrase) is not none)
}

fn Cues.positions_in(self, words: [Text]) -> List<Int> {
  var positions = List<Int>()
  for phrase in @phrases {
    var from = 0
    while find_phrase(words, phrase, from: from) is some(start) {
      for offset in 0..phrase.size { positions.push(start + offset) }
      from = start + 1
    }
  }

  positions
}

// Returns the position of the phrase's first word.
fn find_phrase(words: [Text], phrase: [CueWord], from: Int = 0) -> Int? {
  for start in from..=words.size - phrase.size {
    if begins_with(words[start..], phrase) { return start }
  }

  none
}

fn begins_with(words: [Text], phrase: [CueWord]) -> Bool {
  for at, cue in phrase {
    if not words[at].starts_with(cue.letters) { return false }
    if words[at] != cue.letters and not cue.takes_any_ending { return false }
  }

  true
}

fn mentioned_by(row: Row, all_cues: [Cues]) -> List<FactId> {
  claim row.kind.is_spoken or result.is_empty()
  claim every cues in all_cues {
    if row.kind.is_spoken and marked(row.content.mentions, cues.fact) is some(is_meant) {
      result.has(cues.fact) == is_meant
    }
  }

  if not row.kind.is_spoken { return [] }
  words = words_of(row.content.text)
  all_cues
    .filter(cues => marked(row.content.mentions, cues.fact) else cues.are_in(words))
    .map(cues => cues.fact)
}

// Returns the facts that each row mentions.
pub fn mentions_in(rows: [Row], facts: [Fact]) -> List<List<FactId>> {
  claim result.size == rows.size

  // Only spoken rows mention anything, and the writer's word beats the cues.
  claim every at, row in rows {
    if not row.kind.is_spoken {
      result[at].is_empty()
    } else {
      every fact in facts {
        if marked(row.content.mentions, fact.id) is some(is_meant) {
          result[at].has(fact.id) == is_meant
        }
      }
    }
  }

  all_cues = facts.map(cues_of)
  rows.map(row => mentioned_by(row, all_cues))
}

// Makes a row mention just the `wanted` facts, and overrules the cues only where it has to.
pub fn set_mentioned(edit content: Content, facts: [Fact], wanted: [FactId]) {
  for fact in facts {
    is_cued = has_cue(content.text, fact)
    is_wanted = wanted.has(fact.id)
    if is_wanted == (marked(content.mentions, fact.id) else is_cued) { continue }
    set_mark(edit content.mentions, fact.id, if is_wanted == is_cued { none } else { is_wanted })
  }
}
