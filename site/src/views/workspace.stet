// The outline, and the panes beside it.
import extra/panes { Pane, Panes }
import ./outline { Outline }
import ./problem_list { ProblemList }

const layout = [
  Pane { label: "Problems", size: 290, least: 200, collapses: true },
  Pane { label: "Conversation", least: 400 },
]

pub view Workspace() {
  <Panes panes={layout}>
    view pane(index) {
      if index == 0 { <ProblemList/> } else { <Outline/> }
    }
  </Panes>
}
