// Adding, rewriting and removing rows.
part of story

// A gap between two rows, and how deeply a row that goes there is nested.
pub data Place { at: Size, depth: Size }

// A row of this kind belongs in the gap `at`, at this depth, and the row below won't end up inside
// it.
pub spec fn is_opening(rows: [Row], at: Int, depth: Int, kind: Kind) -> Bool {
  if not 0 <= at <= rows.size or (at < rows.size and rows[at].depth > depth) { return false }
  if kind == :scene { return depth == 0 }
  at > 0 and 0 < depth <= rows[at - 1].depth + (if rows[at - 1].kind.holds_rows { 1 } else { 0 })
}

// A branch at this depth that ended just above `below` would take that row from its own parent.
fn would_adopt(rows: [Row], below: Int, depth: Size) -> Bool {
  rows.get(below) is some(row) and row.depth > depth
}

// Returns the new row's id, or none if such a row can't go there.
pub fn Story.insert(
  edit self,
  place: Place,
  kind: Kind,
  take content: Content,
  prefix: Prefix,
) -> RowId? {
  require place.at <= @rows.size and makes_sense(kind, content, @facts)
  claim if result is some(id) {
    id == RowId { prefix, number: old @next_id } and @next_id > id.number
  } else {
    identical(self, old self)
  }

  // It goes just where it was meant to, and all else stays as it was.
  claim (result is not none) == is_opening(old @rows, place.at, place.depth, kind)
  claim if result is some(id) {
    @rows.get(place.at) == Row { id, depth: place.depth, kind, content }
      and @rows.without(place.at) == old @rows
  }

  claim @title == old @title and @facts == old @facts

  // It can't be mistaken for a line that's been recorded or sent, even one that's since been cut.
  claim every recording in @recordings { result != recording.id }
  claim every batch in @batches {
    every line in batch.lines { result != line.id }
  }

  new_id = RowId { prefix, number: @next_id }
  var rows = @rows
  rows.insert(place.at, Row { id: new_id, depth: place.depth, kind, content })
  if not is_well_nested(rows) or would_adopt(rows, place.at + 1, place.depth) { return none }
  @rows = rows
  @next_id += 1
  new_id
}

// New words end the row's dismissals. Mentions that the writer has added stay.
pub fn Story.rewrite(edit self, at: Size, take content: Content) {
  require at < @rows.size and makes_sense(@rows[at].kind, content, @facts)
  spec was = old @rows[at]
  claim @rows == (old @rows).with_item_at(at, Row { ..was, content: @rows[at].content })
  claim @rows[at].content == Content { ..content, mentions: @rows[at].content.mentions }
  claim @rows[at].content.mentions
    == content.mentions.filter(mark => mark.value or content.text == was.content.text)
  claim self == Story { ..old self, rows: @rows }

  has_new_words = content.text != @rows[at].content.text
  @rows[at].content = content
  if has_new_words { @rows[at].content.mentions.retain(mark => mark.value) }
}

// Removes a whole branch. Its identifiers aren't given out again.
pub fn Story.remove(edit self, at: Size) {
  require at < @rows.size
  claim @rows == without_branch(old @rows, at)
  claim self == Story { ..old self, rows: @rows }

  @rows.remove_range(at, branch_end(@rows, at))
}

pub spec fn without_branch(rows: [Row], at: Size) -> [Row] {
  require at < rows.size

  rows[..at] + rows[branch_end(rows, at)..]
}
