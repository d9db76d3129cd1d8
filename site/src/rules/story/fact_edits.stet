// Adding, rewriting and removing facts, and what that does to the rows that name them.
part of story

// Returns none if the story has as many facts as it can.
pub fn Story.add_fact(edit self, name: Str) -> FactId? {
  claim if result is some(id) {
    @facts == old @facts + [Fact { id, name }]
  } else {
    @facts == old @facts
  }

  claim self == Story { ..old self, facts: @facts }

  for id in 0..max_facts {
    if @facts.any(fact => fact.id == id) { continue }
    @facts.push(Fact { id, name })
    return id
  }

  none
}

pub fn Story.rewrite_fact(edit self, take fact: Fact) {
  claim @facts == (old @facts).map(other => if other.id == fact.id { fact } else { other })
  claim self == Story { ..old self, facts: @facts, rows: @rows } and @rows.size == old @rows.size

  // A row loses its dismissal of this fact if the cues match a new word in it, and nothing else.
  claim every at, before in old @rows {
    if before.content.mentions.has(no(fact.id)) and any was in old @facts {
      was.id == fact.id and matches_new_word(was, fact, before.content.text)
    } {
      lost_only_dismissal(before, @rows[at], fact.id)
    } else {
      @rows[at] == before
    }
  }

  at = @facts.find_where(other => other.id == fact.id) else return
  for edit row in @rows {
    if not row.content.mentions.has(no(fact.id)) { continue }
    if matches_new_word(@facts[at], fact, row.content.text) {
      set_mark(edit row.content.mentions, fact.id, none)
    }
  }

  @facts[at] = fact
}

spec fn lost_only_dismissal(before: Row, after: Row, id: FactId) -> Bool {
  after == Row { ..before, content: Content { ..before.content, mentions: after.content.mentions } }
    and lost_only_mark(before.content.mentions, after.content.mentions, id)
}

// Its marks go too, since the next new fact will take its id.
pub fn Story.remove_fact(edit self, id: FactId) {
  claim @facts == (old @facts).filter(fact => fact.id != id) and @rows.size == old @rows.size
  claim every at, before in old @rows { lost_only_fact(before, @rows[at], id) }

  @facts.retain(fact => fact.id != id)
  for edit row in @rows {
    set_mark(edit row.content.needs, id, none)
    set_mark(edit row.content.sets, id, none)
    set_mark(edit row.content.mentions, id, none)

    // Without these steps, only the long search shows that the row still makes sense.
    prove are_known(row.content.needs, @facts)
    prove are_known(row.content.sets, @facts)
    prove are_known(row.content.mentions, @facts)
  }
}

spec fn lost_only_fact(before: Row, after: Row, id: FactId) -> Bool {
  (was, now) = (before.content, after.content)
  after == Row {
    ..before,
    content: Content { ..was, needs: now.needs, sets: now.sets, mentions: now.mentions },
  }
    and lost_only_mark(was.needs, now.needs, id)
    and lost_only_mark(was.sets, now.sets, id)
    and lost_only_mark(was.mentions, now.mentions, id)
}

spec fn lost_only_mark(before: [Mark], after: [Mark], id: FactId) -> Bool {
  every mark: Mark { after.has(mark) == (before.has(mark) and mark.fact != id) }
}
