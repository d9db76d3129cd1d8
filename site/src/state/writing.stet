// What a writer can do to the outline's rows.
import ../rules/rows { Content }
import ./editor

pub fn rewrite(id: Int, make_change: fn(edit Content), typed_in: Str? = none) {
  at = editor.story.position_of(id) else return
  var content = copy editor.story.rows[at].content
  make_change(edit content)
  editor.change(story => story.rewrite(at, content), typed_in: typed_in)
}
