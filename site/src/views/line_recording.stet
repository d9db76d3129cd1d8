// One line's recording, as the row's panel and its script both show it.
import ../rules/ids { code_of }
import ../rules/pickups { what_was_recorded }
import ../rules/recordings { recording_of, status_of }
import ../rules/rows { Row }
import ../state/editor
import ../state/studio

pub view WhatWasRecorded(row: Row) {
  if status_of(editor.story.recordings, row) != :changed { return }

  recording = recording_of(editor.story.recordings, row.id) else return

  <p class="was">{what_was_recorded(recording)}</p>
}

pub view RecordingButtons(row: Row) {
  <div class="recording-buttons">
    if editor.story.can_keep_recording(row) {
      <button
        class="small"
        aria-label="Keep the take of {code_of(row.id)}"
        data-tip="Count the line as recorded, as it now stands"
        on.click={studio.keep_recording(row.id)}
      >
        "Keep the take"
      </button>
    }
    if status_of(editor.story.recordings, row) != :new {
      <button
        class="small"
        aria-label="Retake {code_of(row.id)}"
        data-tip="Drop the recording, so that the line is New"
        on.click={studio.drop_recording(row.id)}
      >
        "Retake"
      </button>
    }
  </div>
}
