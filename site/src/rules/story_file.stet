// A story as JSON, for the browser's storage and for files.
import json { Json }
import ./facts { Fact }
import ./ids { Identified, RowId, first_repeat, id_of }
import ./recordings { Batch, Recording, sent_twice }
import ./rows { Row }
import ./story { Story, ids_in }

// Text that's valid JSON, but breaks one of Story's claims, gives none too.
pub fn read_story(text: Str) -> Story? { json.try_decode<Story>(text) }

pub fn for_storage(story: Story) -> Text {
  claim read_story(result) == story

  json.encode(story)
}

// It's indented, so that a studio's version control can show what changed.
pub fn for_file(story: Story) -> Text {
  claim read_story(result) == story

  json.pretty(json.encode(story))
}

// A `path` says where the field is, as in rows[11].content.neds.
pub type Refusal =
  | not_a_story
  | unknown_field(path: Text)
  | bad_identifier(written: Text)
  | repeated(id: RowId)
  | two_batches(character: Text)
  | number_below_one(id: RowId)
  | recorded_below_one(id: RowId)

// The count of identifiers never goes back, so a damaged file that had used them all up would stop
// this browser from ever adding a row again.
const max_count = Int.max_value() / 2

// Reads a file that someone has chosen, in a browser whose count has got to `count`. Files get
// merged and edited by hand, so it asks more of them than of what's in storage.
pub fn story_in_file(text: Str, count: Int) -> Story {
  // What reads as a story isn't changed on the way in.
  claim if succeeds and read_story(text) is some(written) { result == written }

  // Each row has a number that a count could have given out.
  claim if succeeds {
    every row in result.rows { 1 <= row.id.number < max(count, max_count) }
  }

  // So has each line that's been recorded or sent.
  claim if succeeds {
    (every recording in result.recordings { 1 <= recording.id.number < max(count, max_count) })
      and every batch in result.batches {
        every line in batch.lines { 1 <= line.id.number < max(count, max_count) }
      }
  }

  claim if succeeds { sent_twice(result.batches) is none }

  parsed = json.parse(text) catch _ { fail Refusal.not_a_story }
  check_fields(parsed.root(), "", "")
  story = read_story(text) else mend_or_refuse(text)
  if story.next_id > max(count, max_count) { fail Refusal.not_a_story }
  if sent_twice(story.batches) is some(character) { fail Refusal.two_batches(character) }
  for row in story.rows {
    if row.id.number < 1 { fail Refusal.number_below_one(row.id) }
  }

  for id in ids_in([], story.recordings, story.batches) {
    if id.number < 1 { fail Refusal.recorded_below_one(id) }
  }

  story
}

// A story's fields, before they've been tested against its claims.
data StoryFields {
  title: Text,
  facts: List<Fact>,
  rows: List<Row>,
  next_id: Int,
  recordings: List<Recording> = [],
  batches: List<Batch> = [],
}

StoryFields is Json { is_saved = true }

// It's for every file that doesn't read as a story. Only a merge's count can be mended, and of the
// other faults only a repeated identifier is named.
fn mend_or_refuse(text: Str) -> Story {
  file = json.try_decode<StoryFields>(text) else fail Refusal.not_a_story
  if as_merged(file) is some(story) { return story }

  refuse_repeat(file.rows)
  refuse_repeat(file.recordings)
  for batch in file.batches { refuse_repeat(batch.lines) }
  fail Refusal.not_a_story
}

// A file that's merged by hand has one writer's count, and the other's rows may go past it. With
// only one prefix there's been no such merge, so a count that's too low is damage.
fn as_merged(file: StoryFields) -> Story? {
  ids = ids_in(file.rows, file.recordings, file.batches)
  if Set.of(ids.map(id => id.prefix)).size < 2 { return none }
  if ids.any(id => id.number >= max_count) { return none }
  Story.of(file.title, file.facts, file.rows, recordings: file.recordings, batches: file.batches)
}

fn refuse_repeat<T: Identified>(items: [T]) {
  if first_repeat(items) is some(at) { fail Refusal.repeated(items[at].identifier()) }
}

// A rise this large is likelier to be a slip than other writers' work.
pub fn raises_count_far(opened: Story, count: Int) -> Bool { i128(opened.next_id) - count > 10_000 }

// Fails at the first unknown field or bad identifier in `node`, which is in the field `holder`.
// json.decode_strict would too, but it refuses a null for an empty field, which a file may have.
fn check_fields(node: json.Node, holder: Str, path: Str) {
  match node.value() {
    :list(items) => for at, item in items.list() { check_fields(item, holder, "{path}[{at}]") }
    :object(members) => for member in members {
      inner = if path.is_empty() { Text(member.name) } else { "{path}.{member.name}" }
      if not is_known(holder, member.name) { fail Refusal.unknown_field(inner) }
      if is_identifier(holder, member.name) and member.value.as_text() is some(written) {
        if id_of(written) is none { fail Refusal.bad_identifier(written) }
      }

      check_fields(member.value, member.name, inner)
    }
    else => {}
  }
}

table is_identifier(holder: Str, field: Str) -> Bool {
  "rows" or "recordings" or "lines" | "id"     => true
  "content"                         | "target" => true
  _                                 | _        => false
}

// The story itself has no holder.
table is_known(holder: Str, field: Str) -> Bool {
  ""                              | "title" or "facts" or "rows" or "next_id" => true
  ""                              | "recordings" or "batches"                 => true
  "facts"                         | "id" or "name" or "cues" or "start"       => true
  "rows"                          | "stet_version" or "id" or "depth" or "kind" or "content" => true
  "content"                       | "speaker" or "text" or "direction" or "target" => true
  "content"                       | "needs" or "sets" or "mentions"           => true
  "needs" or "sets" or "mentions" | "fact" or "value"                         => true
  "recordings"                    | "id" or "character" or "words" or "direction" => true
  "batches"                       | "title" or "character" or "lines"         => true
  "lines"                         | "id" or "scene" or "starts_scene" or "words" => true
  "lines"                         | "direction" or "lead_ins" or "note"       => true
  _                               | _                                         => false
}
