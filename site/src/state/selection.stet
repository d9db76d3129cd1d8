// The row that's selected.
import ../rules/ids { RowId }
import ./editor
import ./typing

pub var id: RowId? = none
pub live position: Size? = if @id is some(id) { editor.story.position_of(id) } else { none }

pub fn select(id: RowId?) {
  @id = id
  typing.end_run()
}
