// Which panel is showing.
import ./editor
import ./player { Source }

pub table Panel | label: Str {
  row | "Edit"
  play | "Play"
  facts | "Facts"
}

pub var panel = Panel.play

// A replay moves the selection, so it mustn't go on while someone edits the selected row.
pub fn show(panel: Panel) {
  if panel != :play { player.stop_replay() }
  @panel = panel
}

pub fn edit_row(id: Int?) {
  show(:row)
  editor.select(id)
}

pub fn play_route(source: Source) {
  show(:play)
  player.replay(source)
}
