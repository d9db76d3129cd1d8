// The outline, and the panes beside it.
import extra/panes { Pane, Panes }
import ./outline { Outline }
import ./play_panel { PlayPanel }
import ./problem_list { ProblemList }

const layout = [
  Pane { label: "Problems", size: 290, least: 200, collapses: true },
  Pane { label: "Conversation", least: 400 },
  Pane { label: "Details", size: 390, least: 340 },
]

pub view Workspace() {
  <Panes panes={layout}>
    view pane(index) {
      match index {
        0 => <ProblemList/>
        1 => <Outline/>
        else => <PlayPanel/>
      }
    }
  </Panes>
}
