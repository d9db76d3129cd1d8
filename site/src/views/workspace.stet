// The outline, and the panes beside it.
import extra/panes { Pane, Panes }
import widgets/tabs
import ../state/navigation { Panel }
import ./facts_panel { FactsPanel }
import ./outline { Outline }
import ./play_panel { PlayPanel }
import ./problem_list { ProblemList }
import ./row_panel { RowPanel }

const layout = [
  Pane { label: "Problems", size: 290, least: 200, collapses: true },
  Pane { label: "Conversation", least: 400 },
  Pane { label: "Details", size: 390, least: 340 },
]

pub view Workspace() {
  <Panes panes={layout}>
    view pane(index) {
      match index {
        0 => <ProblemList/>
        1 => <Outline/>
        else => <Details/>
      }
    }
  </Panes>
}

view Details() {
  <div class="details">
    <tabs.Tabs id="details" aria-label="Details" items={Panel.all} selected={navigation.panel} on.select={navigation.show(value)}>
      view label(panel) { {panel.label} }
    </tabs.Tabs>
    <tabs.Panel id="details">
      match navigation.panel {
        :row => <RowPanel/>
        :play => <PlayPanel/>
        :facts => <FactsPanel/>
      }
    </tabs.Panel>
  </div>
}
