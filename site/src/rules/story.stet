// A story is an outline, its facts and its recordings. All changes go through its methods, so no
// handler can give two rows the same identifier, or leave a row outside a scene. A saved story is
// tested against the same claims as it's read, so no handler can make one that wouldn't load.
//
// This file has the type, what its claims mean, and the ways to make or replace a whole story. Each
// kind of edit has a part in story/.
import json { Json }
import unicode
import ./characters { CharacterKey, character_key }
import ./facts { Fact, FactId, Mark, max_facts, no, set_mark }
import ./ids { Prefix, RowId, has_unique_ids }
import ./mentions { matches_new_word }
import ./recordings { Batch, Recording, as_recorded, is_replaced, is_recording_of, put, status_of }
import ./rows { Content, Kind, Row, branch_end, is_well_nested }

part story/row_edits, story/moves, story/fact_edits, story/recording_edits

pub type Story {
  pub title: Text,
  pub readonly facts: List<Fact>,
  pub readonly rows: List<Row>,
  pub readonly next_id: Int,
  pub readonly recordings: List<Recording> = [],
  pub readonly batches: List<Batch> = [],  // Those that are open.
}
  claim has_unique_ids(@rows)
  claim every row in @rows { row.id.number < @next_id }
  claim is_well_nested(@rows)
  claim are_distinct(@facts)
  claim every row in @rows { makes_sense(row.kind, row.content, @facts) }
  claim has_unique_ids(@recordings)
  claim every recording in @recordings { recording.id.number < @next_id }
  claim every batch in @batches {
    batch.is_sound() and every line in batch.lines { line.id.number < @next_id }
  }
  // A new row takes `next_id` as its number, so an identifier is never given out twice.
  claim every method { @next_id >= old @next_id }
  // No edit of the outline touches a recording or a batch, even one that's added later.
  claim every method except [restore, start_over, confirm_batch, keep_recording, drop_recording] {
    @recordings == old @recordings
  }
  claim every method except [restore, start_over, open_batch, confirm_batch, cancel_batch] {
    @batches == old @batches
  }
  // A dismissal covers only what was there when it was made.
  claim every method except [restore] { no_dismissal_spreads(old @rows, old @facts, @rows, @facts) }

pub Story is Json {
  is_saved = true
  omits_defaults = true
}

// Where a row is left with a dismissal, its words are the same, and no more of them are cues.
spec fn no_dismissal_spreads(
  rows_before: [Row],
  facts_before: [Fact],
  rows: [Row],
  facts: [Fact],
) -> Bool {
  every was in rows_before {
    every row in rows {
      every fact in facts {
        if row.id == was.id and row.content.mentions.has(no(fact.id)) {
          row.content.text == was.content.text and every earlier in facts_before {
            earlier.id != fact.id or not matches_new_word(earlier, fact, was.content.text)
          }
        }
      }
    }
  }
}

// This is true of every story's rows.
pub spec fn is_outline(rows: [Row]) -> Bool { has_unique_ids(rows) and is_well_nested(rows) }

// In a page, the prover can't read a claim on a function that calls a trait. So has_unique_ids is
// claimed here for rows and recordings, and in Batch.is_sound for a batch's lines.
pub proof fn unique_ids_never_repeat(rows: [Row], recordings: [Recording]) {
  claim has_unique_ids(rows) == (every later in 0..rows.size {
    every earlier in 0..later { rows[earlier].id != rows[later].id }
  })

  claim has_unique_ids(recordings) == (every later in 0..recordings.size {
    every earlier in 0..later { recordings[earlier].id != recordings[later].id }
  })
}

fn are_distinct(facts: [Fact]) -> Bool {
  claim result == (every later in 0..facts.size {
    every earlier in 0..later { facts[earlier].id != facts[later].id }
  })

  for later, fact in facts {
    if facts[..later].any(other => other.id == fact.id) { return false }
  }

  true
}

// A scene requires nothing, and only spoken rows set facts.
fn makes_sense(kind: Kind, content: Content, facts: [Fact]) -> Bool {
  if kind == :scene and not content.needs.is_empty() { return false }
  if not kind.is_spoken and not content.sets.is_empty() { return false }
  are_known(content.needs, facts)
    and are_known(content.sets, facts)
    and are_known(content.mentions, facts)
}

// Each mark is about a different one of the story's facts.
fn are_known(marks: [Mark], facts: [Fact]) -> Bool {
  claim result == (every later, mark in marks {
    (any fact in facts { fact.id == mark.fact })
      and every earlier in 0..later { marks[earlier].fact != mark.fact }
  })

  for later, mark in marks {
    if not facts.any(fact => fact.id == mark.fact) { return false }
    if marks[..later].any(other => other.fact == mark.fact) { return false }
  }

  true
}

// Every identifier that these parts of a story hold.
pub fn ids_in(rows: [Row], recordings: [Recording], batches: [Batch]) -> List<RowId> {
  rows.map(row => row.id)
    + recordings.map(recording => recording.id)
    + batches.flat_map(batch => batch.lines.map(line => line.id))
}

pub fn Story.of(
  title: Str,
  take facts: List<Fact>,
  take rows: List<Row>,
  take recordings: List<Recording> = [],
  take batches: List<Batch> = [],
) -> Story? {
  if not has_unique_ids(rows) or not is_well_nested(rows) or not are_distinct(facts) { return none }
  if not rows.all(row => makes_sense(row.kind, row.content, facts)) { return none }
  if not has_unique_ids(recordings) or not batches.all(batch => batch.is_sound()) { return none }
  next_id = (ids_in(rows, recordings, batches).map(id => id.number).max() else 0) + 1
  Story { title, facts, rows, next_id, recordings, batches }
}

pub fn Story.position_of(self, id: RowId) -> Size? {
  claim every at: Size { (result == at) == (at < @rows.size and @rows[at].id == id) }

  @rows.find_where(row => row.id == id)
}

pub fn Story.fact_label(self, id: FactId) -> Text {
  @facts.first_where(fact => fact.id == id)?.label() else "A deleted fact"
}

// Goes to another version, as Undo or opening a file does. A line that the version lacks may
// already have been recorded, so its identifier stays used.
pub fn Story.restore(edit self, take version: Story) {
  claim @title == version.title and @facts == version.facts and @rows == version.rows
  claim @recordings == version.recordings and @batches == version.batches
  claim @next_id == max(old @next_id, version.next_id)

  next_id = max(@next_id, version.next_id)
  self = Story { ..version, next_id }
}

// Leaves a scene with a blank line and an ending.
pub fn Story.start_over(edit self, prefix: Prefix) {
  // They're all this writer's, and none has a number that's been given out before.
  claim every row in @rows { row.id.prefix == prefix and row.id.number >= old @next_id }
  claim @recordings.is_empty() and @batches.is_empty()

  ids = List.filled_by(3, offset => RowId { prefix, number: @next_id + offset })
  rows: List<Row> = [
    Row { id: ids[0], depth: 0, kind: :scene, content: Content { text: "Opening" } },
    Row { id: ids[1], depth: 1, kind: :line, content: Content {} },
    Row { id: ids[2], depth: 1, kind: :ending, content: Content {} },
  ]
  self = Story { title: "", facts: [], rows, next_id: @next_id + 3, recordings: [], batches: [] }
}
