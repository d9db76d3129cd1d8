// What each actor has still to record, and what was recorded for lines that have gone.
import unicode
import ./evidence { is_possible }
import ./exports { printed }
import ./reach { Reach }
import ./recordings { Batch, Recording, is_take_of, recording_of, status_of }
import ./rows { Row, character_of, spoken_words }
import ./script { Script, Take, scripts_of }
import ./story { Story }

// They're in the script's order.
pub fn pickups_of(story: Story, script: Script) -> List<Take> {
  script.takes.filter(line => {
    line.can_be_heard
      and not line.row.content.text.is_blank()
      and status_of(story.recordings, line.row) != :recorded
  })
}

// Returns false if the character has no pickups, or has a batch open already.
pub fn send_pickups(edit story: Story, script: Script) -> ignorable Bool {
  lines = printed(pickups_of(story, script), line => note_for(story, line.row))
  story.open_batch(Batch { title: story.title, character: script.name, lines })
}

fn note_for(story: Story, row: Row) -> Text {
  was(recording_of(story.recordings, row.id) else return "New")
}

// Any of the three may be what has changed, so it has them all.
pub fn was(recording: Recording) -> Text {
  direction = if recording.direction.is_blank() { "" } else { " ({recording.direction.trim()})" }
  "Was {recording.character}{direction}: {spoken_words(recording.words)}"
}

// Adds an empty script for each character who has a batch open, but no lines left.
pub fn with_batches(story: Story, scripts: [Script]) -> List<Script> {
  claim every batch in story.batches {
    any script in result { batch.is_for(script.character) }
  }

  absent = story.batches.filter(batch => not scripts.any(script => batch.is_for(script.character)))
  scripts + absent.map(batch => Script {
    character: unicode.name_key(batch.character),
    name: batch.character,
    takes: [],
  })
}

// A row that's been made a scene or a jump by hand is no longer a line, so its recording is cut
// too.
pub fn cut_lines(story: Story) -> List<Recording> {
  claim every recording: Recording {
    result.has(recording)
      == (story.recordings.has(recording)
        and every row in story.rows { row.id != recording.id or not row.kind.is_spoken })
  }

  claim every at in 1..result.size {
    (result[at - 1].id.prefix, result[at - 1].id.number)
      <= (result[at].id.prefix, result[at].id.number)
  }

  spoken = Set.of(story.rows.filter(row => row.kind.is_spoken).map(row => row.id))
  story.recordings
    .filter(recording => not spoken.has(recording.id))
    .sorted_by(recording => (recording.id.prefix, recording.id.number))
}
