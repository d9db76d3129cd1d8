// A story as JSON, for the browser's storage and for files.
import json
import ./story { Story }

// Files get merged and edited by hand, so the text may be valid JSON and still break one of Story's
// claims. That gives none too. A field that the page doesn't know is passed over.
pub fn read_story(text: Str) -> Story? { json.try_decode<Story>(text) }

pub fn for_storage(story: Story) -> Text {
  claim read_story(result) == story

  json.encode(story)
}

// It's indented, so that a studio's version control can show what changed.
pub fn for_file(story: Story) -> Text {
  claim read_story(result) == story

  json.pretty(json.encode(story))
}

// The count of identifiers never goes back, so a damaged file that had used them all up would stop
// this browser from ever adding a row again.
pub fn leaves_ids_to_spare(opened: Story, replaced: Story) -> Bool {
  opened.next_id <= max(replaced.next_id, Int.max_value() / 2)
}
