// A story as JSON, for the browser's storage and for files.
import json
import ./facts { Fact, Mark }
import ./rows { Row }
import ./story { Story }

// Returns none unless the text is a story that this page could have written. Files get merged and
// edited by hand, so it may be valid JSON and still make no sense.
pub fn read_story(text: Str) -> Story? {
  story = try json.try_decode<Story>(text)
  has_distinct_facts = Set.of(story.facts.map(fact => fact.id)).size == story.facts.size
  if has_distinct_facts and story.rows.all(row => makes_sense(row, story.facts)) {
    story
  } else {
    none
  }
}

// The count of identifiers never goes back, so a damaged file that had used them all up would stop
// this browser from ever adding a row again.
pub fn leaves_ids_to_spare(opened: Story, replaced: Story) -> Bool {
  opened.next_id <= max(replaced.next_id, Int.max_value() / 2)
}

fn makes_sense(row: Row, facts: [Fact]) -> Bool {
  content = row.content
  if row.kind == :scene and not content.needs.is_empty() { return false }
  if not row.kind.is_spoken and not content.sets.is_empty() { return false }
  are_known(content.needs, facts)
    and are_known(content.sets, facts)
    and are_known(content.mentions, facts)
}

// Each mark is about a different one of the story's facts.
fn are_known(marks: [Mark], facts: [Fact]) -> Bool {
  facts.count(fact => marks.any(mark => mark.fact == fact.id)) == marks.size
}
