// The outline, and the panes beside it. In a narrow window they share one pane below it.
import extra/panes { Pane, Panes }
import widgets/tabs
import ../state/analysis
import ../state/navigation
import ./facts_panel { FactsPanel }
import ./outline { Outline }
import ./play_panel { PlayPanel }
import ./problem_list { ProblemList }
import ./row_panel { RowPanel }

const side_by_side = [
  Pane { label: "Problems", size: 270, least: 200, collapses: true },
  Pane { label: "Conversation", least: 440 },
  Pane { label: "Details", size: 380, least: 340 },
]

const stacked = [Pane { label: "Conversation", least: 120 }, Pane { label: "Details", least: 120 }]

pub view Workspace() {
  if navigation.is_narrow {
    <Panes panes={stacked} is_stacked>
      view pane(index) {
        if index == 0 { <Outline/> } else { <Details/> }
      }
    </Panes>
  } else {
    <Panes panes={side_by_side}>
      view pane(index) {
        match index {
          0 => <ProblemList/>
          1 => <Outline/>
          else => <Details/>
        }
      }
    </Panes>
  }
}

view Details() {
  <div class="details">
    <tabs.Tabs
      id="details"
      aria-label="Details"
      items={navigation.panels}
      selected={navigation.panel}
      on.select={navigation.show(value)}
    >
      view label(panel) {
        {panel.label}
        if panel == :problems { " ({analysis.findings.size})" }
      }
    </tabs.Tabs>
    <tabs.Panel id="details">
      match navigation.panel {
        :row => <RowPanel/>
        :play => <PlayPanel/>
        :facts => <FactsPanel/>
        :problems => <ProblemList/>
      }
    </tabs.Panel>
  </div>
}
