// Where a new row goes, and where a dropped one lands.
import ./ids { RowId }
import ./rows { Content, Kind, Row, branch_end, is_well_nested, parent_of, scene_of }
import ./story { Place, Story, can_move, is_opening }

// A new row goes below the selected one, or inside it if that's a scene or a reply. Inside, words
// go first and a way out goes last. A reply that's added to a reply joins its menu.
pub fn place_for_new(rows: [Row], selected: Size?, kind: Kind) -> Place {
  proved require is_well_nested(rows)
  claim if kind == :scene or not rows.is_empty() { is_opening(rows, result.at, result.depth, kind) }

  if rows.is_empty() { return Place { at: 0, depth: 0 } }
  at = selected else (rows.size - 1)
  row = rows[at]
  if kind == :scene {
    return Place { at: branch_end(rows, scene_of(rows, at)), depth: 0 }
  }

  // Nothing could be heard below a jump or an ending that's always taken.
  if not row.kind.holds_rows and row.content.needs.is_empty() {
    return Place { at, depth: row.depth }
  }

  is_inside = row.kind == :scene or (row.kind == :reply and kind != :reply)
  if not is_inside { return Place { at: branch_end(rows, at), depth: row.depth } }
  Place { at: if kind.is_spoken { at + 1 } else { branch_end(rows, at) }, depth: row.depth + 1 }
}

// A new line is given to whoever spoke last, and a new jump leads to the next scene.
pub fn first_content(rows: [Row], place: Place, kind: Kind) -> Content {
  match kind {
    :line => Content {
      speaker: rows[..place.at].last_where(row => row.kind == :line)?.content.speaker else "",
    }
    :jump => Content { target: rows[place.at..].first_where(row => row.kind == :scene)?.id }
    :scene | :reply | :ending => Content {}
  }
}

// The place in the row `parent_id`, or at the top level, that's just above `before_id`, or last.
pub fn place_in(story: Story, parent_id: RowId?, before_id: RowId?) -> Place? {
  var place = Place { at: story.rows.size, depth: 0 }
  if parent_id is some(id) {
    parent = try story.position_of(id)
    place = Place { at: branch_end(story.rows, parent), depth: story.rows[parent].depth + 1 }
  }

  if before_id is some(id) { place.at = try story.position_of(id) }
  place
}

// A scene can be dropped at the top level. Any other row can be dropped in one that holds rows,
// unless that's in its own branch. Either can go last there, or above any row that's there already.
pub proof fn a_fair_drop_is_accepted(story: Story, from: Size, parent: Size?, before: Size?) {
  spec rows = story.rows

  require from < rows.size and (rows[from].kind == :scene) == (parent is none)
  require if parent is some(at) {
    at < rows.size and rows[at].kind.holds_rows and not from <= at < branch_end(rows, from)
  }

  require if before is some(at) { at < rows.size and parent_of(rows, at) == parent }

  claim if place_in(
    story,
    parent.map(at => rows[at].id),
    before.map(at => rows[at].id),
  ) returns found {
    found is some(place)
      and can_move(rows, from, place)
      and place.at == (before else parent.map(at => branch_end(rows, at)) else rows.size)
      and place.depth == (if parent is some(at) { rows[at].depth + 1 } else { 0 })
  }
}
