// Which screen and which panel are showing.
import ./editor
import ./player { Source }

pub table Screen | label: Str {
  outline | "Outline"
  recording | "Recording scripts"
}

pub table Panel | label: Str {
  row | "Edit"
  play | "Play"
  facts | "Facts"
}

pub var screen = Screen.outline
pub var panel = Panel.play

pub fn go_to(screen: Screen) {
  player.stop_replay()
  @screen = screen
}

// A replay moves the selection, so it mustn't go on while someone edits the selected row.
pub fn show(panel: Panel) {
  if panel != :play { player.stop_replay() }
  @screen = :outline
  @panel = panel
}

pub fn edit_row(id: Int?) {
  show(:row)
  editor.select(id)
}

pub fn play_route(source: Source) {
  show(:play)
  player.replay(source)
}
