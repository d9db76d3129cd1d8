// A story is an outline and its facts. All changes go through the methods here, so no handler can
// give two rows the same identifier, or leave a row outside a scene.
import json { Json }
import ./facts { Fact, FactId, max_facts, set_mark }
import ./rows { Content, Kind, Row, branch_end, is_well_nested }

pub type Story {
  pub title: Text,
  pub readonly facts: List<Fact>,
  pub readonly rows: List<Row>,
  pub readonly next_id: Int,
}
  claim has_unique_ids(@rows)
  claim every row in @rows { row.id < @next_id }
  claim is_well_nested(@rows)
  // A new row takes `next_id`, so an identifier is never given out twice.
  claim every method { @next_id >= old @next_id }

pub Story is Json

// A gap between two rows, and how deeply a row that goes there is nested.
pub data Place { at: Size, depth: Size }

fn has_unique_ids(rows: [Row]) -> Bool {
  claim result == (every later in 0..rows.size {
    every earlier in 0..later { rows[earlier].id != rows[later].id }
  })

  for later in 0..rows.size {
    if rows[..later].any(row => row.id == rows[later].id) { return false }
  }

  true
}

pub fn Story.of(title: Str, take facts: List<Fact>, take rows: List<Row>) -> Story? {
  if not has_unique_ids(rows) or not is_well_nested(rows) { return none }
  next_id = (rows.map(row => row.id).max() else 0) + 1
  Story { title, facts, rows, next_id }
}

pub fn Story.position_of(self, id: Int) -> Size? { @rows.find_where(row => row.id == id) }

// Returns the new row's id, or none if such a row can't go there.
pub fn Story.insert(edit self, place: Place, kind: Kind, take content: Content) -> Int? {
  require place.at <= @rows.size
  claim if result is some(id) {
    id == old @next_id and @next_id > id
  } else {
    identical(self, old self)
  }

  var rows = @rows
  rows.insert(place.at, Row { id: @next_id, depth: place.depth, kind, content })
  if not is_well_nested(rows) { return none }
  @rows = rows
  @next_id += 1
  @next_id - 1
}

pub fn Story.rewrite(edit self, at: Size, take content: Content) {
  require at < @rows.size
  claim @rows == (old @rows).with_item_at(at, Row { ..old @rows[at], content })

  @rows[at].content = content
}

// Removes a whole branch. Its identifiers aren't given out again.
pub fn Story.remove(edit self, at: Size) {
  require at < @rows.size
  claim @next_id == old @next_id

  @rows.remove_range(at, branch_end(@rows, at))
}

// Moves the branch at `from` to a place, which is counted with the branch still where it was.
// Returns false if it can't go there.
pub fn Story.move(edit self, from: Size, to: Place) -> Bool {
  require from < @rows.size and to.at <= @rows.size

  // No row is lost or added, and each keeps its identifier along with all that it says.
  claim @rows.size == old @rows.size
  claim every before in old @rows {
    any after in @rows { is_same_row(before, after) }
  }

  claim if not result { identical(self, old self) }

  end = branch_end(@rows, from)
  if from < to.at < end { return false }
  nested = at_depth(@rows, from, to.depth)
  rows = if to.at <= from {
    swap_runs(nested, to.at, from, end)
  } else {
    swap_runs(nested, from, end, to.at)
  }

  if not is_well_nested(rows) { return false }
  @rows = rows
  true
}

spec fn is_same_row(a: Row, b: Row) -> Bool {
  a.id == b.id and a.kind == b.kind and a.content == b.content
}

// Indents or outdents the branch at `top`.
fn at_depth(rows: [Row], top: Size, depth: Size) -> List<Row> {
  require top < rows.size

  var nested: List<Row> = rows
  for at in top..branch_end(rows, top) {
    nested[at].depth = rows[at].depth - rows[top].depth + depth
  }

  nested
}

// Swaps the two runs of rows that meet at `middle`.
fn swap_runs(rows: [Row], start: Size, middle: Size, end: Size) -> List<Row> {
  require start <= middle <= end <= rows.size

  rows[..start] + rows[middle..end] + rows[start..middle] + rows[end..]
}

// Goes to another version, as Undo or opening a file does. A line that the version lacks may
// already have been recorded, so its identifier stays used.
pub fn Story.restore(edit self, take version: Story) {
  claim @title == version.title and @facts == version.facts and @rows == version.rows
  claim @next_id == max(old @next_id, version.next_id)

  next_id = max(@next_id, version.next_id)
  self = Story { ..version, next_id }
}

pub fn Story.fact_label(self, id: FactId) -> Text {
  @facts.first_where(fact => fact.id == id)?.label() else "A deleted fact"
}

// Returns none if the story has as many facts as it can.
pub fn Story.add_fact(edit self, name: Str) -> FactId? {
  for id in 0..max_facts {
    if @facts.any(fact => fact.id == id) { continue }
    @facts.push(Fact { id, name })
    return id
  }

  none
}

pub fn Story.rewrite_fact(edit self, take fact: Fact) {
  at = @facts.find_where(other => other.id == fact.id) else return
  @facts[at] = fact
}

// Its marks go too, since the next new fact will take its id.
pub fn Story.remove_fact(edit self, id: FactId) {
  @facts.retain(fact => fact.id != id)
  for edit row in @rows {
    set_mark(edit row.content.needs, id, none)
    set_mark(edit row.content.sets, id, none)
    set_mark(edit row.content.mentions, id, none)
  }
}
