// The keyboard's shortcuts, and the dialogs for search and help.
import browser
import widgets/shortcuts { Command }
import ../rules/exports { quoted }
import ../rules/ids { RowId, code_of }
import ../rules/rows { Kind, Row }
import ./editor
import ./navigation
import ./writing

pub type Overlay = search | help
pub type Action = add(Kind) | undo | redo | open(Overlay) | go_to(id: RowId)

pub var overlay: Overlay? = none

live on_outline: List<Command<Action>> = [
  Command { id: :add(:reply), label: "Add a reply", keys: "mod+enter" },
  Command { id: :add(:line), label: "Add a line", keys: "mod+shift+enter" },
]

live everywhere: List<Command<Action>> = [
  Command { id: :undo, label: "Undo", keys: "mod+z" },
  Command { id: :redo, label: "Redo", keys: "mod+shift+z" },
  Command { id: :open(:search), label: "Find a line", keys: "mod+k" },
]

pub live available = if navigation.screen == :outline and writing.can_add(:line) {
  @on_outline + @everywhere
} else {
  @everywhere
}

pub live searchable = editor.story.rows.filter(row => row.kind.holds_rows).map(command_for)

fn command_for(row: Row) -> Command<Action> {
  label = if row.kind == :scene {
    "Scene: {row.words()}"
  } else {
    "{code_of(row.id)} {quoted(row)}"
  }

  Command { id: :go_to(row.id), label }
}

pub fn run(chosen: Action) {
  match chosen {
    :add(kind) => writing.add(kind)
    :undo => editor.retrace(:undo)
    :redo => editor.retrace(:redo)
    :open(overlay) => @overlay = overlay
    :go_to(id) => navigation.edit_row(id)
  }
}

// In a text field, the shortcuts leave these two to the browser, which knows nothing of rows. So
// the views in story_fields.stet send their keys here. Returns true if the key was one of them.
pub fn press_in_story_field(key: KeyEvent) -> ignorable Bool {
  keys = shortcuts.keys_of(key) else return false
  command =
    @everywhere.first_where(it => it.keys == keys and it.id is :undo | :redo) else return false
  key.prevent_default()
  run(command.id)
  true
}

// Chromium has one history for all of a page's fields, so its Undo in one can rewrite another.
pub fn keep_undo_in_its_field(handle: EventHandle) {
  input = browser.event_of(handle)?.as<InputEvent>() else return
  is_elsewhere = input.target?.as<Element>()?.matches(":focus") == false
  if is_elsewhere and input.input_type is "historyUndo" | "historyRedo" { input.prevent_default() }
}

pub fn close_overlay() { @overlay = none }
