// Opening and closing batches, and keeping or dropping one recording.
part of story

pub fn Story.batch_position(self, key: CharacterKey) -> Size? {
  claim match result {
    some(at) => at < @batches.size and @batches[at].is_for(key)
    none => every batch in @batches { not batch.is_for(key) }
  }

  @batches.find_where(batch => batch.is_for(key))
}

// Returns false if it's empty or has a line twice, or its character has one open already.
pub fn Story.open_batch(edit self, take batch: Batch) -> Bool {
  require batch.lines.all(line => line.id.number < @next_id)
  claim result
    == (batch.is_sound()
      and every other in old @batches { not other.is_for(character_key(batch.character)) })

  claim if result { @batches == old @batches + [batch] } else { @batches == old @batches }
  claim self == Story { ..old self, batches: @batches }

  if not batch.is_sound() { return false }
  if @batch_position(character_key(batch.character)) is not none { return false }
  @batches.push(batch)
  true
}

pub fn Story.confirm_batch(edit self, at: Size, ticked: Set<RowId>) {
  require at < @batches.size
  spec batch = (old @batches)[at]

  // Each ticked line is recorded as it was sent, and the other identifiers keep what they had.
  claim every recording: Recording {
    @recordings.has(recording)
      == if is_confirmed(batch, ticked, recording.id) {
        any line in batch.lines { recording == batch.as_recorded(line) }
      } else {
        (old @recordings).has(recording)
      }
  }

  // So a line that's been rewritten since it was sent never passes for one that the actor read.
  claim every row in @rows {
    every recording in @recordings {
      if is_recording_of(recording, row) and not (old @recordings).has(recording) {
        any line in batch.lines {
          line.id == row.id and unicode.trim(line.words) == unicode.trim(row.content.text)
        }
      }
    }
  }

  claim @batches == (old @batches).without(at)
  claim self == Story { ..old self, recordings: @recordings, batches: @batches }

  sent = @batches.remove(at)
  for line in sent.lines {
    if ticked.has(line.id) { put(edit @recordings, sent.as_recorded(line)) }
  }
}

spec fn is_confirmed(batch: Batch, ticked: Set<RowId>, id: RowId) -> Bool {
  ticked.has(id) and any line in batch.lines { line.id == id }
}

pub fn Story.cancel_batch(edit self, at: Size) {
  require at < @batches.size
  claim self == Story { ..old self, batches: (old @batches).without(at) }

  @batches.remove(at)
}

pub fn Story.can_keep_recording(self, row: Row) -> Bool {
  row.kind.is_spoken and not row.content.text.is_blank() and status_of(@recordings, row) == :changed
}

// Makes a Changed line Recorded as it now stands. Its button says "Keep the take".
pub fn Story.keep_recording(edit self, at: Size) {
  require at < @rows.size
  claim if old @can_keep_recording(@rows[at]) {
    is_replaced(old @recordings, @recordings, as_recorded(@rows[at]))
  } else {
    @recordings == old @recordings
  }

  claim self == Story { ..old self, recordings: @recordings }

  if @can_keep_recording(@rows[at]) { put(edit @recordings, as_recorded(@rows[at])) }
}

// It's for a retake, or for forgetting a line that's been cut.
pub fn Story.drop_recording(edit self, id: RowId) {
  claim @recordings == (old @recordings).filter(recording => recording.id != id)
  claim self == Story { ..old self, recordings: @recordings }

  @recordings.retain(recording => recording.id != id)
}
