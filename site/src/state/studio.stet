// What a writer can do to the story's recordings and batches. Each is one step of Undo.
import ../rules/ids { RowId }
import ../rules/pickups { send_pickups }
import ../rules/recordings { Batch }
import ../rules/script { Script }
import ./editor

pub fn send(script: Script) { editor.change(story => send_pickups(edit story, script)) }

pub fn confirm(batch: Batch, ticked: Set<RowId>) {
  at = editor.story.batches.find(batch) else return
  editor.change(story => story.confirm_batch(at, ticked))
}

pub fn cancel(batch: Batch) {
  at = editor.story.batches.find(batch) else return
  editor.change(story => story.cancel_batch(at))
}

pub fn keep_recording(id: RowId) {
  at = editor.story.position_of(id) else return
  editor.change(story => story.keep_recording(at))
}

pub fn drop_recording(id: RowId) { editor.change(story => story.drop_recording(id)) }
