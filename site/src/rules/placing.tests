import ./examples { Seed, grown_from, grown_id }
import ./rows { parent_of }

test "any kind of row can be added wherever the selection is, and adopts no others" (
  seeds: [Seed; 12],
  pick: u8,
  kind: Kind,
) {
  before = grown_from(seeds)
  var story = copy before
  selected = story.position_of(grown_id(pick % 14))
  expect story.insert(place_for_new(story.rows, selected, kind), kind, Content {}, "AK") is not none
  for row in before.rows { expect parent_id(story, row.id) == parent_id(before, row.id) }
}

test "a branch can be moved into any other that holds rows" (
  seeds: [Seed; 12],
  from: u8,
  into: u8,
) {
  before = grown_from(seeds)
  (moved, parent) = (Size(from % 13), Size(into % 13))
  (moved_id, new_parent) = (before.rows[moved].id, before.rows[parent])
  is_allowed = before.rows[moved].kind != :scene
    and new_parent.kind.holds_rows
    and not moved <= parent < branch_end(before.rows, moved)

  var story = copy before
  was_moved =
    story.move(moved, place_in(story, new_parent.id, none) else panic("it's in the story"))
  if is_allowed { expect was_moved } else { return }
  for row in before.rows {
    expect parent_id(story, row.id)
      == (if row.id == moved_id { some(new_parent.id) } else { parent_id(before, row.id) })
  }
}

fn parent_id(story: Story, id: RowId) -> RowId? {
  story.rows[try parent_of(story.rows, try story.position_of(id))].id
}
