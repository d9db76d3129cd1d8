// What each actor has still to record, and what was recorded for lines that have gone.
import ./characters { character_key, speaker_key_of }
import ./evidence { is_possible }
import ./exports { is_printout, printed }
import ./reach { Reach }
import ./recordings { Batch, Recording, is_recording_of, recording_of, status_of }
import ./rows { Row, spoken_words }
import ./script { LineToRead, Script, scripts_of }
import ./story { Story }

spec fn is_wanted(story: Story, row: Row) -> Bool {
  not row.content.text.is_blank()
    and not any recording in story.recordings { is_recording_of(recording, row) }
}

spec fn has_no_repeat(lines: [LineToRead]) -> Bool {
  every later in 0..lines.size {
    every earlier in 0..later { lines[earlier].row.id != lines[later].row.id }
  }
}

// They're in the script's order.
pub fn pickups_of(story: Story, script: Script) -> List<LineToRead> {
  claim every line: LineToRead {
    result.has(line)
      == (script.lines.has(line) and line.can_be_heard and is_wanted(story, line.row))
  }

  claim if has_no_repeat(script.lines) { has_no_repeat(result) }

  script.lines.filter(line => {
    line.can_be_heard
      and not line.row.content.text.is_blank()
      and status_of(story.recordings, line.row) != :recorded
  })
}

// No wrong audio ships unnoticed: a line that has words and can be heard either matches its
// recording or is among its character's pickups.
pub proof fn no_line_is_missed(story: Story, reach: Reach, script: Script, at: Size) {
  spec row = story.rows[at]

  require at < story.rows.size == reach.flow.nodes.size and story.rows[at].kind.is_spoken
  require scripts_of(story, reach) returns _ and scripts_of(story, reach).has(script)
  require script.key == speaker_key_of(row)
  require is_wanted(story, row) and is_possible(reach.flow, :heard, at)

  claim if pickups_of(story, script) returns pickups {
    any line in pickups { line.row == row }
  }

  prove any line in script.lines { line.row == row and line.can_be_heard }
}

// No actor is asked for a line twice, or for one that's another's, blank, unheard or Recorded.
pub proof fn no_line_is_wasted(story: Story, reach: Reach, script: Script) {
  require story.rows.size == reach.flow.nodes.size
  require scripts_of(story, reach) returns _ and scripts_of(story, reach).has(script)
  claim if pickups_of(story, script) returns pickups {
    has_no_repeat(pickups) and every line in pickups {
      speaker_key_of(line.row) == script.key
        and is_wanted(story, line.row)
        and any at, row in story.rows { row == line.row and is_possible(reach.flow, :heard, at) }
    }
  }

  prove has_no_repeat(script.lines)
  prove every line in script.lines { speaker_key_of(line.row) == script.key }
  prove every line in script.lines {
    any at, row in story.rows {
      row == line.row and line.can_be_heard == is_possible(reach.flow, :heard, at)
    }
  }
}

// Returns false if the character has no pickups, or has a batch open already.
pub fn send_pickups(edit story: Story, script: Script) -> ignorable Bool {
  require script.lines.all(line => line.row.id.number < story.next_id)
  spec pickups = pickups_of(old story, script)
  claim if has_no_repeat(script.lines) {
    result
      == (pickups.size > 0 and every batch in (old story).batches {
        not batch.is_for(character_key(script.character))
      })
  }

  // The new batch has each pickup as it's written, and nothing else changes.
  claim if result {
    story.batches.last() is some(batch)
      and story.batches == (old story).batches + [batch]
      and batch.character == script.character
      and is_printout(batch.lines, pickups)
  } else {
    story.batches == (old story).batches
  }

  claim story.rows == (old story).rows and story.recordings == (old story).recordings

  lines = printed(pickups_of(story, script), line => note_for(story, line.row))
  story.open_batch(Batch { title: story.title, character: script.character, lines })
}

fn note_for(story: Story, row: Row) -> Text {
  what_was_recorded(recording_of(story.recordings, row.id) else return "New")
}

// Any of the three may be what has changed, so it has them all.
pub fn what_was_recorded(recording: Recording) -> Text {
  direction = if recording.direction.is_blank() { "" } else { " ({recording.direction.trim()})" }
  "Was {recording.character}{direction}: {spoken_words(recording.words)}"
}

// Adds an empty script for each character who has a batch open, but no lines left.
pub fn with_batches(story: Story, scripts: [Script]) -> List<Script> {
  claim every batch in story.batches {
    any script in result { batch.is_for(script.key) }
  }

  var cast: List<Script> = scripts
  for batch in story.batches {
    if cast.any(script => batch.is_for(script.key)) { continue }
    cast.push(Script { key: character_key(batch.character), character: batch.character, lines: [] })
  }

  cast
}

// A row that's been made a scene or a jump by hand is no longer a line, so its recording is cut
// too.
pub fn cut_lines(story: Story) -> List<Recording> {
  claim every recording: Recording {
    result.has(recording)
      == (story.recordings.has(recording)
        and every row in story.rows { row.id != recording.id or not row.kind.is_spoken })
  }

  claim every at in 1..result.size {
    (result[at - 1].id.prefix, result[at - 1].id.number)
      <= (result[at].id.prefix, result[at].id.number)
  }

  spoken = Set.of(story.rows.filter(row => row.kind.is_spoken).map(row => row.id))
  story.recordings
    .filter(recording => not spoken.has(recording.id))
    .sorted_by(recording => (recording.id.prefix, recording.id.number))
}
