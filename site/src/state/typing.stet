// A run of typing is the keys that go into one field until the focus or the selection moves. It's
// one step of Undo, and if it's refused it gets one message.
import ../rules/facts { FactId }
import ../rules/ids { RowId }

// The fields that hold the story's text. To add one, give it a case here, and draw it with a view
// from views/story_fields.stet.
pub type StoryField =
  | title
  | words(RowId)
  | speaker(RowId)
  | direction(RowId)
  | fact_name(FactId)
  | cues(FactId)

pub type Outcome = made | refused

data Run { field: StoryField, outcome: Outcome }

var run: Run? = none

// Whether the last edit was typed in the same field, and fared the same. Here and below, `field` is
// none for an edit that wasn't typed.
pub fn goes_on(field: StoryField?, outcome: Outcome) -> Bool {
  @run is some(run) and run.field == field and run.outcome == outcome
}

pub fn note(field: StoryField?, outcome: Outcome) {
  @run = field.map(it => Run { field: it, outcome })
}

pub fn end_run() { @run = none }
