// The yes-or-no facts of a story, and the sets of them that a player carries down a branch.
import json { Json }

// Every combination of facts is followed separately, so each new fact can double the work.
pub const max_facts = 10

pub type FactId = Int where 0 <= it < max_facts

// What earlier conversations have left a fact as.
pub table Start | label: Str {
  known_false   | "False"
  known_true    | "True"
  either        | "Either"
}

pub Start is Json {
  known_false as "false"
  known_true as "true"
}

// `cues` has the words that give the fact away, separated by commas.
pub data Fact { key id: FactId, name: Text, cues: Text = "", start: Start = :known_false }
pub Fact is Json

pub fn Fact.label(self) -> Text {
  if @name.is_blank() { "Fact {@id + 1}" } else { @name.trim() }
}

// A fact with a yes or a no, as a row requires or sets it.
pub data Mark { key fact: FactId, value: Bool }
pub Mark is Json

pub fn yes(fact: FactId) -> Mark { Mark { fact, value: true } }
pub fn no(fact: FactId) -> Mark { Mark { fact, value: false } }

pub fn marked(marks: [Mark], fact: FactId) -> Bool? {
  claim (result is none) == (every mark in marks { mark.fact != fact })
  claim if result is some(value) { marks.has(Mark { fact, value }) }

  marks.last_where(mark => mark.fact == fact)?.value
}

// Replaces the fact's mark, or removes it if `value` is none.
pub fn set_mark(edit marks: List<Mark>, fact: FactId, value: Bool?) {
  claim every mark: Mark {
    marks.has(mark) == (if mark.fact == fact { value == mark.value } else { (old marks).has(mark) })
  }

  marks.retain(mark => mark.fact != fact)
  if value is some(chosen) { marks.push(Mark { fact, value: chosen }) }
  marks.sort_by(mark => mark.fact)
}

// The facts that are true at one moment, with a bit for each.
pub type FactSet = u16 where it < fact_set_count

pub const fact_set_count = 1 << max_facts

pub const nothing_true: FactSet = 0

pub fn is_true(facts: FactSet, fact: FactId) -> Bool { facts & (u16(1) << fact) != 0 }

pub proof fn nothing_true_has_no_fact(fact: FactId) { claim not is_true(nothing_true, fact) }

pub fn meets(facts: FactSet, needs: [Mark]) -> Bool {
  // No fact is false that's required to be true, or true that's required to be false.
  claim result == (every fact: FactId {
    not needs.has(Mark { fact, value: not is_true(facts, fact) })
  })

  needs.all(need => is_true(facts, need.fact) == need.value)
}

pub fn with_mark(facts: FactSet, mark: Mark) -> FactSet {
  claim is_true(result, mark.fact) == mark.value
  claim every other: FactId {
    if other != mark.fact { is_true(result, other) == is_true(facts, other) }
  }

  bit = u16(1) << mark.fact
  if mark.value { facts | bit } else { facts & ~bit }
}

pub fn with_marks(facts: FactSet, marks: [Mark]) -> FactSet {
  // A fact that has a mark takes its value, and the others stay as they were.
  claim every fact: FactId {
    is_true(result, fact) == (marked(marks, fact) else is_true(facts, fact))
  }

  var changed = facts
  for mark in marks { changed = with_mark(changed, mark) }
  changed
}
