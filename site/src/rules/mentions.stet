// Which facts a line mentions. A fact's cue words find most mentions, and the writer can overrule
// them on any row.
import unicode
import ./facts { Fact, FactId, marked, set_mark }
import ./rows { Content, Row }

// A fact's cues, each in the form that `spaced_words` gives.
type Cues { fact: FactId, phrases: List<Text> }

// A cue that ends in * takes any ending, since Polish inflects its nouns: "pierście*" finds both
// "pierścień" and "pierścienia".
fn cues_of(fact: Fact) -> Cues {
  claim result.fact == fact.id

  var phrases = List<Text>()
  for cue in fact.cues.split(',') {
    phrase = spaced_words(cue)
    if phrase.is_blank() { continue }
    phrases.push(if cue.trim().ends_with("*") { " {phrase.trim()}" } else { phrase })
  }

  Cues { fact: fact.id, phrases }
}

// Returns the words in lower case, with one space before, between and after them.
fn spaced_words(text: Str) -> Text {
  var words = " ", is_in_word = false
  for char in unicode.lower(unicode.nfc(text)).chars {
    was_in_word = replace(edit is_in_word, unicode.is_word_char(char))
    if is_in_word { words.push_char(char) } else if was_in_word { words.push(' ') }
  }

  if is_in_word { words + " " } else { words }
}

fn has_cue(text: Str, fact: Fact) -> Bool { cues_of(fact).are_in(spaced_words(text)) }

fn Cues.are_in(self, words: Str) -> Bool { @phrases.any(phrase => words.contains(phrase)) }

fn mentioned_by(row: Row, all_cues: [Cues]) -> List<FactId> {
  claim row.kind.is_spoken or result.is_empty()
  claim every cues in all_cues {
    if row.kind.is_spoken and marked(row.content.mentions, cues.fact) is some(is_meant) {
      result.has(cues.fact) == is_meant
    }
  }

  if not row.kind.is_spoken { return [] }
  words = spaced_words(row.content.text)
  all_cues
    .filter(cues => marked(row.content.mentions, cues.fact) else cues.are_in(words))
    .map(cues => cues.fact)
}

// Returns the facts that each row mentions.
pub fn mentions_in(rows: [Row], facts: [Fact]) -> List<List<FactId>> {
  claim result.size == rows.size

  // Only spoken rows mention anything, and the writer's word beats the cues.
  claim every at, row in rows {
    if not row.kind.is_spoken {
      result[at].is_empty()
    } else {
      every fact in facts {
        if marked(row.content.mentions, fact.id) is some(is_meant) {
          result[at].has(fact.id) == is_meant
        }
      }
    }
  }

  all_cues = facts.map(cues_of)
  rows.map(row => mentioned_by(row, all_cues))
}

// Makes a row mention just the `wanted` facts, and overrules the cues only where it has to.
pub fn set_mentioned(edit content: Content, facts: [Fact], wanted: [FactId]) {
  for fact in facts {
    is_cued = has_cue(content.text, fact)
    is_wanted = wanted.has(fact.id)
    if is_wanted == (marked(content.mentions, fact.id) else is_cued) { continue }
    set_mark(edit content.mentions, fact.id, if is_wanted == is_cued { none } else { is_wanted })
  }
}
