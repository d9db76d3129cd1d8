// What a writer can do to the outline's rows.
import extra/tree_view/movable
import extra/viewers/trees
import widgets/toasts
import ../rules/ids { RowId, code_of, id_of }
import ../rules/placing { first_content, place_for_new, place_in }
import ../rules/rows { Content, Kind, Row, branch_end, parent_of, previous_sibling }
import ../rules/story { Place }
import ../wording { caption }
import ./editor
import ./navigation
import ./selection
import ./typing { StoryField }
import ./writer

pub live tree = tree_of(editor.story.rows)

// A row has the same position in the tree as in the story.
fn tree_of(rows: [Row]) -> trees.Tree {
  trees.from_records(
    List.filled_by(rows.size, at => at),
    at => trees.Item {
      id: code_of(rows[at].id),
      label: caption(rows, rows[at]),
      starts_open: true,
    },
    at => parent_of(rows, at).map(parent => code_of(rows[parent].id)),
  )
}

pub fn rewrite(id: RowId, make_change: fn(edit Content), typed_in: StoryField? = none) {
  at = editor.story.position_of(id) else return
  var content = copy editor.story.rows[at].content
  make_change(edit content)
  editor.change(story => story.rewrite(at, content), typed_in: typed_in)
}

pub fn can_add(kind: Kind) -> Bool { kind == :scene or not editor.story.rows.is_empty() }

pub fn add(kind: Kind) {
  place = place_for_new(editor.story.rows, selection.position, kind)
  content = first_content(editor.story.rows, place, kind)
  prefix = writer.latest_prefix()
  var added: RowId? = none
  if not editor.change(story => added = story.insert(place, kind, content, prefix)) { return }
  navigation.edit_row(added)
  Window.focus("row-text")
}

pub fn remove_selected() {
  at = selection.position else return
  rows = copy editor.story.rows
  neighbor = previous_sibling(rows, at) else parent_of(rows, at)
  if not editor.change(story => story.remove(at)) { return }
  navigation.edit_row(neighbor.map(above => rows[above].id))
  count = branch_end(rows, at) - at
  if count > 1 { toasts.show("Deleted {count} rows. Undo brings them back.") }
}

pub fn move(move: movable.Move) {
  id = id_of(move.id) else return
  (parent, before) = (id_of(move.parent else ""), id_of(move.before else ""))
  move_to(id, place_in(editor.story, parent, before) else return)
}

pub fn move_to(id: RowId, place: Place) {
  from = editor.story.position_of(id) else return
  var was_moved = false
  if not editor.change(story => was_moved = story.move(from, place)) { return }
  if was_moved {
    navigation.edit_row(id)
  } else if editor.story.rows[from].kind == :scene {
    toasts.show("A scene can't go inside anything else.")
  } else {
    toasts.show("A row has to be inside a scene, a line or a reply.")
  }
}
