// A story is an outline, its facts and its recordings. All changes go through the methods here, so
// no handler can give two rows the same identifier, or leave a row outside a scene. A saved story
// is tested against the same claims as it's read, so no handler can make one that wouldn't load.
import json { Json }
import unicode
import ./characters { CharacterKey, character_key }
import ./facts { Fact, FactId, Mark, max_facts, no, set_mark }
import ./ids { Prefix, RowId, has_unique_ids }
import ./mentions { matches_new_word }
import ./recordings { Batch, Recording, as_recorded, is_replaced, is_recording_of, put, status_of }
import ./rows { Content, Kind, Row, branch_end, is_well_nested }

pub type Story {
  pub title: Text,
  pub readonly facts: List<Fact>,
  pub readonly rows: List<Row>,
  pub readonly next_id: Int,
  pub readonly recordings: List<Recording> = [],
  pub readonly batches: List<Batch> = [],  // Those that are open.
}
  claim has_unique_ids(@rows)
  claim every row in @rows { row.id.number < @next_id }
  claim is_well_nested(@rows)
  claim are_distinct(@facts)
  claim every row in @rows { makes_sense(row.kind, row.content, @facts) }
  claim has_unique_ids(@recordings)
  claim every recording in @recordings { recording.id.number < @next_id }
  claim every batch in @batches {
    batch.is_sound() and every line in batch.lines { line.id.number < @next_id }
  }
  // A new row takes `next_id` as its number, so an identifier is never given out twice.
  claim every method { @next_id >= old @next_id }
  // No edit of the outline touches a recording or a batch, even one that's added later.
  claim every method except [restore, start_over, confirm_batch, keep_recording, drop_recording] {
    @recordings == old @recordings
  }
  claim every method except [restore, start_over, open_batch, confirm_batch, cancel_batch] {
    @batches == old @batches
  }
  // A dismissal covers only what was there when it was made.
  claim every method except [restore] { no_dismissal_spreads(old @rows, old @facts, @rows, @facts) }

pub Story is Json {
  is_saved = true
  omits_defaults = true
}

// Where a row is left with a dismissal, its words are the same, and no more of them are cues.
spec fn no_dismissal_spreads(
  rows_before: [Row],
  facts_before: [Fact],
  rows: [Row],
  facts: [Fact],
) -> Bool {
  every was in rows_before {
    every row in rows {
      every fact in facts {
        if row.id == was.id and row.content.mentions.has(no(fact.id)) {
          row.content.text == was.content.text and every earlier in facts_before {
            earlier.id != fact.id or not matches_new_word(earlier, fact, was.content.text)
          }
        }
      }
    }
  }
}

// A gap between two rows, and how deeply a row that goes there is nested.
pub data Place { at: Size, depth: Size }

// A row of this kind belongs in the gap `at`, at this depth, and the row below won't end up inside
// it.
pub spec fn is_opening(rows: [Row], at: Int, depth: Int, kind: Kind) -> Bool {
  if not 0 <= at <= rows.size or (at < rows.size and rows[at].depth > depth) { return false }
  if kind == :scene { return depth == 0 }
  at > 0 and 0 < depth <= rows[at - 1].depth + (if rows[at - 1].kind.holds_rows { 1 } else { 0 })
}

pub spec fn without_branch(rows: [Row], at: Size) -> [Row] {
  require at < rows.size

  rows[..at] + rows[branch_end(rows, at)..]
}

// This is true of every story's rows.
pub spec fn is_outline(rows: [Row]) -> Bool { has_unique_ids(rows) and is_well_nested(rows) }

fn are_distinct(facts: [Fact]) -> Bool {
  claim result == (every later in 0..facts.size {
    every earlier in 0..later { facts[earlier].id != facts[later].id }
  })

  for later, fact in facts {
    if facts[..later].any(other => other.id == fact.id) { return false }
  }

  true
}

// A scene requires nothing, and only spoken rows set facts.
fn makes_sense(kind: Kind, content: Content, facts: [Fact]) -> Bool {
  if kind == :scene and not content.needs.is_empty() { return false }
  if not kind.is_spoken and not content.sets.is_empty() { return false }
  are_known(content.needs, facts)
    and are_known(content.sets, facts)
    and are_known(content.mentions, facts)
}

// Each mark is about a different one of the story's facts.
fn are_known(marks: [Mark], facts: [Fact]) -> Bool {
  claim result == (every later, mark in marks {
    (any fact in facts { fact.id == mark.fact })
      and every earlier in 0..later { marks[earlier].fact != mark.fact }
  })

  for later, mark in marks {
    if not facts.any(fact => fact.id == mark.fact) { return false }
    if marks[..later].any(other => other.fact == mark.fact) { return false }
  }

  true
}

// Every identifier that these parts of a story hold.
pub fn ids_in(rows: [Row], recordings: [Recording], batches: [Batch]) -> List<RowId> {
  rows.map(row => row.id)
    + recordings.map(recording => recording.id)
    + batches.flat_map(batch => batch.lines.map(line => line.id))
}

pub fn Story.of(
  title: Str,
  take facts: List<Fact>,
  take rows: List<Row>,
  take recordings: List<Recording> = [],
  take batches: List<Batch> = [],
) -> Story? {
  if not has_unique_ids(rows) or not is_well_nested(rows) or not are_distinct(facts) { return none }
  if not rows.all(row => makes_sense(row.kind, row.content, facts)) { return none }
  if not has_unique_ids(recordings) or not batches.all(batch => batch.is_sound()) { return none }
  next_id = (ids_in(rows, recordings, batches).map(id => id.number).max() else 0) + 1
  Story { title, facts, rows, next_id, recordings, batches }
}

pub fn Story.position_of(self, id: RowId) -> Size? {
  claim every at: Size { (result == at) == (at < @rows.size and @rows[at].id == id) }

  @rows.find_where(row => row.id == id)
}

// Returns the new row's id, or none if such a row can't go there.
pub fn Story.insert(
  edit self,
  place: Place,
  kind: Kind,
  take content: Content,
  prefix: Prefix,
) -> RowId? {
  require place.at <= @rows.size and makes_sense(kind, content, @facts)
  claim if result is some(id) {
    id == RowId { prefix, number: old @next_id } and @next_id > id.number
  } else {
    identical(self, old self)
  }

  // It goes just where it was meant to, and all else stays as it was.
  claim (result is not none) == is_opening(old @rows, place.at, place.depth, kind)
  claim if result is some(id) {
    @rows.get(place.at) == Row { id, depth: place.depth, kind, content }
      and @rows.without(place.at) == old @rows
  }

  claim @title == old @title and @facts == old @facts

  // It can't be mistaken for a line that's been recorded or sent, even one that's since been cut.
  claim every recording in @recordings { result != recording.id }
  claim every batch in @batches {
    every line in batch.lines { result != line.id }
  }

  new_id = RowId { prefix, number: @next_id }
  var rows = @rows
  rows.insert(place.at, Row { id: new_id, depth: place.depth, kind, content })
  if not is_well_nested(rows) or would_adopt(rows, place.at + 1, place.depth) { return none }
  @rows = rows
  @next_id += 1
  new_id
}

// New words end the row's dismissals. Mentions that the writer has added stay.
pub fn Story.rewrite(edit self, at: Size, take content: Content) {
  require at < @rows.size and makes_sense(@rows[at].kind, content, @facts)
  spec was = old @rows[at]
  claim @rows == (old @rows).with_item_at(at, Row { ..was, content: @rows[at].content })
  claim @rows[at].content == Content { ..content, mentions: @rows[at].content.mentions }
  claim @rows[at].content.mentions
    == content.mentions.filter(mark => mark.value or content.text == was.content.text)
  claim self == Story { ..old self, rows: @rows }

  has_new_words = content.text != @rows[at].content.text
  @rows[at].content = content
  if has_new_words { @rows[at].content.mentions.retain(mark => mark.value) }
}

// Removes a whole branch. Its identifiers aren't given out again.
pub fn Story.remove(edit self, at: Size) {
  require at < @rows.size
  claim @rows == without_branch(old @rows, at)
  claim self == Story { ..old self, rows: @rows }

  @rows.remove_range(at, branch_end(@rows, at))
}

// Moves the branch at `from` to a place, which is counted with the branch still where it was.
// Returns false if it can't go there.
pub fn Story.move(edit self, from: Size, to: Place) -> Bool {
  require from < @rows.size and to.at <= @rows.size

  // No row is lost or added, and each keeps its identifier along with all that it says.
  claim @rows.size == old @rows.size
  claim every before in old @rows {
    any after in @rows { is_same_row(before, after) }
  }

  // The branch lands in one piece where it was meant to, and all else stays as it was.
  claim result == can_move(old @rows, from, to)
  claim if result { is_moved(old @rows, @rows, from, to) } else { identical(self, old self) }
  claim self == Story { ..old self, rows: @rows }

  end = branch_end(@rows, from)
  if from < to.at < end { return false }
  nested = at_depth(@rows, from, to.depth)
  rows = if to.at <= from {
    swap_runs(nested, to.at, from, end)
  } else {
    swap_runs(nested, from, end, to.at)
  }

  below = if to.at <= from { to.at + (end - from) } else { to.at }
  if not is_well_nested(rows) or would_adopt(rows, below, to.depth) { return false }
  @rows = rows
  true
}

// A branch at this depth that ended just above `below` would take that row from its own parent.
fn would_adopt(rows: [Row], below: Int, depth: Size) -> Bool {
  rows.get(below) is some(row) and row.depth > depth
}

// The gap that a move aims at, counted with the branch taken out.
pub spec fn landing(rows: [Row], from: Size, to: Place) -> Int {
  require from < rows.size

  if to.at <= from { to.at } else { to.at - (branch_end(rows, from) - from) }
}

pub spec fn can_move(rows: [Row], from: Size, to: Place) -> Bool {
  require from < rows.size

  not from < to.at < branch_end(rows, from)
    and is_opening(without_branch(rows, from), landing(rows, from, to), to.depth, rows[from].kind)
}

spec fn is_moved(before: [Row], after: [Row], from: Size, to: Place) -> Bool {
  require from < before.size

  top = landing(before, from, to)
  count = branch_end(before, from) - from
  0 <= top <= after.size - count
    and after[..top] + after[top + count..] == without_branch(before, from)
    and every offset in 0..count {
      is_same_row(before[from + offset], after[top + offset])
        and after[top + offset].depth - to.depth == before[from + offset].depth - before[from].depth
    }
}

spec fn is_same_row(a: Row, b: Row) -> Bool {
  a.id == b.id and a.kind == b.kind and a.content == b.content
}

// Indents or outdents the branch at `top`.
fn at_depth(rows: [Row], top: Size, depth: Size) -> List<Row> {
  require top < rows.size

  var nested: List<Row> = rows
  for at in top..branch_end(rows, top) {
    nested[at].depth = rows[at].depth - rows[top].depth + depth
  }

  nested
}

// Swaps the two runs of rows that meet at `middle`.
fn swap_runs(rows: [Row], start: Size, middle: Size, end: Size) -> List<Row> {
  require start <= middle <= end <= rows.size

  rows[..start] + rows[middle..end] + rows[start..middle] + rows[end..]
}

// Goes to another version, as Undo or opening a file does. A line that the version lacks may
// already have been recorded, so its identifier stays used.
pub fn Story.restore(edit self, take version: Story) {
  claim @title == version.title and @facts == version.facts and @rows == version.rows
  claim @recordings == version.recordings and @batches == version.batches
  claim @next_id == max(old @next_id, version.next_id)

  next_id = max(@next_id, version.next_id)
  self = Story { ..version, next_id }
}

// Leaves a scene with a blank line and an ending.
pub fn Story.start_over(edit self, prefix: Prefix) {
  // They're all this writer's, and none has a number that's been given out before.
  claim every row in @rows { row.id.prefix == prefix and row.id.number >= old @next_id }
  claim @recordings.is_empty() and @batches.is_empty()

  ids = List.filled_by(3, offset => RowId { prefix, number: @next_id + offset })
  rows: List<Row> = [
    Row { id: ids[0], depth: 0, kind: :scene, content: Content { text: "Opening" } },
    Row { id: ids[1], depth: 1, kind: :line, content: Content {} },
    Row { id: ids[2], depth: 1, kind: :ending, content: Content {} },
  ]
  self = Story { title: "", facts: [], rows, next_id: @next_id + 3, recordings: [], batches: [] }
}

pub fn Story.fact_label(self, id: FactId) -> Text {
  @facts.first_where(fact => fact.id == id)?.label() else "A deleted fact"
}

// Returns none if the story has as many facts as it can.
pub fn Story.add_fact(edit self, name: Str) -> FactId? {
  claim if result is some(id) {
    @facts == old @facts + [Fact { id, name }]
  } else {
    @facts == old @facts
  }

  claim self == Story { ..old self, facts: @facts }

  for id in 0..max_facts {
    if @facts.any(fact => fact.id == id) { continue }
    @facts.push(Fact { id, name })
    return id
  }

  none
}

pub fn Story.rewrite_fact(edit self, take fact: Fact) {
  claim @facts == (old @facts).map(other => if other.id == fact.id { fact } else { other })
  claim self == Story { ..old self, facts: @facts, rows: @rows } and @rows.size == old @rows.size

  // A row loses its dismissal of this fact if the cues match a new word in it, and nothing else.
  claim every at, before in old @rows {
    if before.content.mentions.has(no(fact.id)) and any was in old @facts {
      was.id == fact.id and matches_new_word(was, fact, before.content.text)
    } {
      lost_only_dismissal(before, @rows[at], fact.id)
    } else {
      @rows[at] == before
    }
  }

  at = @facts.find_where(other => other.id == fact.id) else return
  for edit row in @rows {
    if not row.content.mentions.has(no(fact.id)) { continue }
    if matches_new_word(@facts[at], fact, row.content.text) {
      set_mark(edit row.content.mentions, fact.id, none)
    }
  }

  @facts[at] = fact
}

spec fn lost_only_dismissal(before: Row, after: Row, id: FactId) -> Bool {
  after == Row { ..before, content: Content { ..before.content, mentions: after.content.mentions } }
    and lost_only_mark(before.content.mentions, after.content.mentions, id)
}

// Its marks go too, since the next new fact will take its id.
pub fn Story.remove_fact(edit self, id: FactId) {
  claim @facts == (old @facts).filter(fact => fact.id != id) and @rows.size == old @rows.size
  claim every at, before in old @rows { lost_only_fact(before, @rows[at], id) }

  @facts.retain(fact => fact.id != id)
  for edit row in @rows {
    set_mark(edit row.content.needs, id, none)
    set_mark(edit row.content.sets, id, none)
    set_mark(edit row.content.mentions, id, none)

    // Without these steps, only the long search shows that the row still makes sense.
    prove are_known(row.content.needs, @facts)
    prove are_known(row.content.sets, @facts)
    prove are_known(row.content.mentions, @facts)
  }
}

spec fn lost_only_fact(before: Row, after: Row, id: FactId) -> Bool {
  (was, now) = (before.content, after.content)
  after == Row {
    ..before,
    content: Content { ..was, needs: now.needs, sets: now.sets, mentions: now.mentions },
  }
    and lost_only_mark(was.needs, now.needs, id)
    and lost_only_mark(was.sets, now.sets, id)
    and lost_only_mark(was.mentions, now.mentions, id)
}

spec fn lost_only_mark(before: [Mark], after: [Mark], id: FactId) -> Bool {
  every mark: Mark { after.has(mark) == (before.has(mark) and mark.fact != id) }
}

pub fn Story.batch_position(self, key: CharacterKey) -> Size? {
  claim match result {
    some(at) => at < @batches.size and @batches[at].is_for(key)
    none => every batch in @batches { not batch.is_for(key) }
  }

  @batches.find_where(batch => batch.is_for(key))
}

// Returns false if it's empty or has a line twice, or its character has one open already.
pub fn Story.open_batch(edit self, take batch: Batch) -> Bool {
  require batch.lines.all(line => line.id.number < @next_id)
  claim result
    == (batch.is_sound()
      and every other in old @batches { not other.is_for(character_key(batch.character)) })

  claim if result { @batches == old @batches + [batch] } else { @batches == old @batches }
  claim self == Story { ..old self, batches: @batches }

  if not batch.is_sound() { return false }
  if @batch_position(character_key(batch.character)) is not none { return false }
  @batches.push(batch)
  true
}

pub fn Story.confirm_batch(edit self, at: Size, ticked: Set<RowId>) {
  require at < @batches.size
  spec batch = (old @batches)[at]

  // Each ticked line is recorded as it was sent, and the other identifiers keep what they had.
  claim every recording: Recording {
    @recordings.has(recording)
      == if is_confirmed(batch, ticked, recording.id) {
        any line in batch.lines { recording == batch.as_recorded(line) }
      } else {
        (old @recordings).has(recording)
      }
  }

  // So a line that's been rewritten since it was sent never passes for one that the actor read.
  claim every row in @rows {
    every recording in @recordings {
      if is_recording_of(recording, row) and not (old @recordings).has(recording) {
        any line in batch.lines {
          line.id == row.id and unicode.trim(line.words) == unicode.trim(row.content.text)
        }
      }
    }
  }

  claim @batches == (old @batches).without(at)
  claim self == Story { ..old self, recordings: @recordings, batches: @batches }

  sent = @batches.remove(at)
  for line in sent.lines {
    if ticked.has(line.id) { put(edit @recordings, sent.as_recorded(line)) }
  }
}

spec fn is_confirmed(batch: Batch, ticked: Set<RowId>, id: RowId) -> Bool {
  ticked.has(id) and any line in batch.lines { line.id == id }
}

pub fn Story.cancel_batch(edit self, at: Size) {
  require at < @batches.size
  claim self == Story { ..old self, batches: (old @batches).without(at) }

  @batches.remove(at)
}

pub fn Story.can_keep_recording(self, row: Row) -> Bool {
  row.kind.is_spoken and not row.content.text.is_blank() and status_of(@recordings, row) == :changed
}

// Makes a Changed line Recorded as it now stands. Its button says "Keep the take".
pub fn Story.keep_recording(edit self, at: Size) {
  require at < @rows.size
  claim if old @can_keep_recording(@rows[at]) {
    is_replaced(old @recordings, @recordings, as_recorded(@rows[at]))
  } else {
    @recordings == old @recordings
  }

  claim self == Story { ..old self, recordings: @recordings }

  if @can_keep_recording(@rows[at]) { put(edit @recordings, as_recorded(@rows[at])) }
}

// It's for a retake, or for forgetting a line that's been cut.
pub fn Story.drop_recording(edit self, id: RowId) {
  claim @recordings == (old @recordings).filter(recording => recording.id != id)
  claim self == Story { ..old self, recordings: @recordings }

  @recordings.retain(recording => recording.id != id)
}
