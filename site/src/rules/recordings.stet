// What the actors have recorded, and what they've been sent to record. Both are copies of what a
// row once said, so no edit of the outline reaches them.
import json { Json }
import unicode
import ./characters { CharacterKey, character_key, speaker_key_of, speaker_of }
import ./ids { Identified, RowId, has_unique_ids }
import ./rows { Row }

pub data Recording { key id: RowId, character: Text, words: Text, direction: Text = "" }
pub Recording is Json

pub Recording is Identified {
  fn identifier(self) -> read RowId { @id }
}

pub table Status | label: Str {
  new            | "New"
  recorded       | "Recorded"
  changed        | "Changed"
}

pub fn recording_of(recordings: [Recording], id: RowId) -> read Recording? {
  recordings.first_where(recording => recording.id == id)
}

// The recording that would be made of the row as it now stands.
pub fn as_recorded(row: Row) -> Recording {
  claim is_recording_of(result, row)

  Recording {
    id: row.id,
    character: speaker_of(row),
    words: row.content.text,
    direction: row.content.direction,
  }
}

pub spec fn is_recording_of(recording: Recording, row: Row) -> Bool {
  recording.id == row.id
    and character_key(recording.character) == speaker_key_of(row)
    and unicode.trim(recording.words) == unicode.trim(row.content.text)
    and unicode.trim(recording.direction) == unicode.trim(row.content.direction)
}

pub fn status_of(recordings: [Recording], row: Row) -> Status {
  proved require has_unique_ids(recordings)
  claim (result == :new) == (every recording in recordings { recording.id != row.id })
  claim (result == :recorded) == (any recording in recordings { is_recording_of(recording, row) })

  recording = recording_of(recordings, row.id) else return :new
  if unicode.trim(recording.words) != unicode.trim(row.content.text) { return :changed }
  if unicode.trim(recording.direction) != unicode.trim(row.content.direction) { return :changed }
  if character_key(recording.character) == speaker_key_of(row) { :recorded } else { :changed }
}

// An earlier recording's place is kept, so that version control shows what changed in a file.
pub fn put(edit recordings: List<Recording>, take recording: Recording) {
  proved require has_unique_ids(recordings)
  claim has_unique_ids(recordings) and is_replaced(old recordings, recordings, recording)

  match recordings.find_where(other => other.id == recording.id) {
    some(at) => recordings[at] = recording
    none => recordings.push(recording)
  }
}

// `latest` is its identifier's recording, and the other identifiers keep what they had.
pub spec fn is_replaced(before: [Recording], after: [Recording], latest: Recording) -> Bool {
  every other: Recording {
    after.has(other) == (if other.id == latest.id { other == latest } else { before.has(other) })
  }
}

// A line as a script prints it. Two scenes in a row may have the same title, so `starts_scene` says
// where a heading goes.
pub data ScriptLine {
  key id: RowId,
  scene: Text,
  starts_scene: Bool,
  words: Text,
  direction: Text = "",
  lead_ins: List<Text> = [],
  note: Text,
}

pub ScriptLine is Identified {
  fn identifier(self) -> read RowId { @id }
}

// All that an actor was given. `title` is the story's.
pub data Batch { title: Text, character: Text, lines: List<ScriptLine> }
pub Batch is Json

pub fn Batch.is_for(self, key: CharacterKey) -> Bool { character_key(@character) == key }

pub fn Batch.as_recorded(self, line: ScriptLine) -> Recording {
  Recording { id: line.id, character: @character, words: line.words, direction: line.direction }
}

// It has something to record, and no identifier twice.
pub fn Batch.is_sound(self) -> Bool {
  claim result
    == (@lines.size > 0 and every later in 0..@lines.size {
      every earlier in 0..later { @lines[earlier].id != @lines[later].id }
    })

  not @lines.is_empty() and has_unique_ids(@lines)
}

// Returns a name that has two batches, if any has. Names that differ in their inner spaces, or in
// what can't be seen, were once different characters. So those may have a batch each.
pub fn sent_twice(batches: [Batch]) -> Text? {
  claim (result is none) == (every later in 0..batches.size {
    every earlier in 0..later {
      unicode.name_key(batches[earlier].character) != unicode.name_key(batches[later].character)
    }
  })

  for later, batch in batches {
    name = unicode.name_key(batch.character)
    if batches[..later].any(other => unicode.name_key(other.character) == name) {
      return batch.character
    }
  }

  none
}
