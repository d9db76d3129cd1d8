// Which screen and which panel are showing.
import ../rules/ids { RowId }
import ./player { Source }
import ./selection

const three_pane_width = 1000

pub table Screen | label: Str {
  outline        | "Outline"
  scripts        | "Recording scripts"
}

pub table Panel | label: Str {
  row           | "Edit"
  play          | "Play"
  facts         | "Facts"
  problems      | "Problems"
}

pub var screen = Screen.outline
pub var is_narrow = Window.size().0 < three_pane_width
var chosen_panel = Panel.play

// The problems only need a tab when they don't have a pane of their own.
pub live panels = Panel.all.filter(panel => panel != :problems or @is_narrow)
pub live panel = if @panels.has(@chosen_panel) { @chosen_panel } else { Panel.row }

task follow_width {
  loop {
    await Window.wait_for(["resize"])
    @is_narrow = Window.size().0 < three_pane_width
  }
}

pub fn go_to(screen: Screen) {
  player.stop_replay()
  @screen = screen
}

// A replay moves the selection, so it mustn't go on while someone edits the selected row.
pub fn show(panel: Panel) {
  if panel != :play { player.stop_replay() }
  @screen = :outline
  @chosen_panel = panel
}

pub fn edit_row(id: RowId?) {
  show(:row)
  selection.select(id)
}

pub fn play_route(source: Source) {
  show(:play)
  player.replay(source)
}
