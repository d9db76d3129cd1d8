// The keyboard's shortcuts, and the dialogs for search and help.
import widgets/shortcuts { Command }
import ../rules/exports { quoted }
import ../rules/ids { RowId, code_of }
import ../rules/rows { Kind, Row }
import ./editor
import ./navigation
import ./writing

pub type Overlay = search | help
pub type Action = add(Kind) | undo | redo | open(Overlay) | go_to(id: RowId)

pub var overlay: Overlay? = none

const on_outline: List<Command<Action>> = [
  Command { id: :add(:reply), label: "Add a reply", keys: "mod+enter" },
  Command { id: :add(:line), label: "Add a line", keys: "mod+shift+enter" },
]

const everywhere: List<Command<Action>> = [
  Command { id: :undo, label: "Undo", keys: "mod+z" },
  Command { id: :redo, label: "Redo", keys: "mod+shift+z" },
  Command { id: :open(:search), label: "Find a line", keys: "mod+k" },
]

pub live available = if navigation.screen == :outline and writing.can_add(:line) {
  on_outline + everywhere
} else {
  everywhere
}

pub live searchable = editor.story.rows.filter(row => row.kind.holds_rows).map(command_for)

fn command_for(row: Row) -> Command<Action> {
  label = if row.kind == :scene {
    "Scene: {row.words()}"
  } else {
    "{code_of(row.id)} {quoted(row)}"
  }

  Command { id: :go_to(row.id), label }
}

pub fn run(chosen: Action) {
  match chosen {
    :add(kind) => writing.add(kind)
    :undo => editor.undo_change()
    :redo => editor.redo_change()
    :open(overlay) => @overlay = overlay
    :go_to(id) => navigation.edit_row(id)
  }
}

pub fn close_overlay() { @overlay = none }
