// A story as JSON, for the browser's storage and for files.
import json
import ./story { Story }

// Files get merged and edited by hand, so the text may be valid JSON and still break one of Story's
// claims. That gives none too. A field that the page doesn't know is passed over.
pub fn read_story(text: Str) -> Story? { json.try_decode<Story>(text) }

pub fn for_storage(story: Story) -> Text {
  claim read_story(result) == story

  json.encode(story)
}

// It's indented, so that a studio's version control can show what changed.
pub fn for_file(story: Story) -> Text {
  claim read_story(result) == story

  json.pretty(json.encode(story))
}

// A `path` says where the field is, as in rows[11].content.neds.
pub type Refusal = not_a_story | unknown_field(path: Text)

// The count of identifiers never goes back, so a damaged file that had used them all up would stop
// this browser from ever adding a row again.
const max_count = Int.max_value() / 2

// Reads a file that someone has chosen, in a browser whose count has got to `count`.
pub fn story_in_file(text: Str, count: Int) -> Story {
  story = read_story(text) else fail Refusal.not_a_story
  if story.next_id > max(count, max_count) { fail Refusal.not_a_story }
  story
}
