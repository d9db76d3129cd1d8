// The rows of an outline. They're kept in one list, from top to bottom, and each says how deeply
// it's nested. A row's *branch* is the row and all that's nested under it.
import json { Json }
import ./facts { Mark }
import ./ids { Identified, RowId }

pub table Kind | label: Str | is_spoken: Bool | holds_rows: Bool {
  scene        | "Scene"    | false           | true
  line         | "Line"     | true            | true
  reply        | "Reply"    | true            | true
  jump         | "Jump"     | false           | false
  ending       | "Ending"   | false           | false
}

// All that a writer types or picks for a row.
pub data Content {
  speaker: Text = "",
  text: Text = "",
  direction: Text = "",   // A note for the actor.
  target: RowId? = none,  // The id of the scene that a jump leads to.
  needs: List<Mark> = [],
  sets: List<Mark> = [],
  mentions: List<Mark> = [],  // The writer's own word on a mention, which overrules the cue words.
}

pub data Row { key id: RowId, depth: Size, kind: Kind, content: Content }

pub Row is Identified {
  fn identifier(self) -> read RowId { @id }
}

pub Row is Json {
  version = 2

  fn upgrade(take old: RowV1) -> Row {
    ContentV1 { speaker, text, direction, target, needs, sets, mentions } = take old.content
    scene = target.map(number => RowId { number })
    content = Content { speaker, text, direction, target: scene, needs, sets, mentions }
    Row { id: RowId { number: old.id }, depth: old.depth, kind: old.kind, content }
  }
}

// A row as it was saved before there were prefixes.
data RowV1 { id: Int, depth: Size, kind: Kind, content: ContentV1 }
pub RowV1 is Json

data ContentV1 {
  speaker: Text = "",
  text: Text = "",
  direction: Text = "",
  target: Int? = none,
  needs: List<Mark> = [],
  sets: List<Mark> = [],
  mentions: List<Mark> = [],
}

// The row's text, or something to show in its place while it's blank.
pub fn Row.words(self) -> Text {
  if not @content.text.is_blank() { return @content.text.trim() }
  match @kind {
    :scene => "Untitled scene"
    :ending => "The end"
    :line | :reply | :jump => spoken_words(@content.text)
  }
}

pub fn spoken_words(text: Str) -> Text {
  if text.is_blank() { "(no words yet)" } else { text.trim() }
}

// Scenes, and only scenes, are at the top level. Any other row is inside one that can hold it.
pub fn is_well_nested(rows: [Row]) -> Bool {
  claim result == (every at in 0..rows.size { fits(rows, at) })

  for at in 0..rows.size {
    if not fits(rows, at) { return false }
  }

  true
}

fn fits(rows: [Row], at: Size) -> Bool {
  require at < rows.size

  row = rows[at]
  if row.kind == :scene { return row.depth == 0 }
  if at == 0 or row.depth == 0 { return false }
  above = rows[at - 1]
  row.depth <= above.depth or (row.depth == above.depth + 1 and above.kind.holds_rows)
}

// Returns the position just past the branch that starts at `at`.
pub fn branch_end(rows: [Row], at: Size) -> Size {
  require at < rows.size
  claim at < result <= rows.size
  claim every inner in at + 1..result { rows[inner].depth > rows[at].depth }
  claim result == rows.size or rows[result].depth <= rows[at].depth

  for end in at + 1..rows.size {
    if rows[end].depth <= rows[at].depth { return end }
  }

  rows.size
}

pub fn parent_of(rows: [Row], at: Size) -> Size? {
  require at < rows.size
  claim if result is some(parent) { parent < at < branch_end(rows, parent) }

  rows[..at].find_last_where(row => row.depth < rows[at].depth)
}

pub fn next_sibling(rows: [Row], at: Size) -> Size? {
  require at < rows.size
  claim if result is some(next) { at < next < rows.size }

  end = branch_end(rows, at)
  if end < rows.size and rows[end].depth == rows[at].depth { end } else { none }
}

pub fn previous_sibling(rows: [Row], at: Size) -> Size? {
  require at < rows.size
  claim if result is some(previous) { previous < at }

  above = try rows[..at].find_last_where(row => row.depth <= rows[at].depth)
  if rows[above].depth == rows[at].depth { above } else { none }
}

pub fn scene_of(rows: [Row], at: Size) -> Size {
  require at < rows.size
  claim result <= at and rows[result].kind == :scene
  claim every between in result + 1..=at { rows[between].kind != :scene }

  rows[..at + 1].find_last_where(row => row.kind == :scene)
    else panic("an outline starts with a scene")
}
