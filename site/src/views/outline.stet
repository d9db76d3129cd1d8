import extra/tree_view
import extra/viewers/trees
import ../rules/rows { Row, code_of, parent_of }
import ../rules/script { speaker_of }
import ../state/analysis
import ../state/editor
import ../state/navigation
import ../state/player
import ../wording { caption }
import ./lanes { LaneHeadings, Lanes }
import ./parts { KindIcon, Needs, ProblemBadge, Sets }

pub view Outline() {
  live items = tree_of(editor.story.rows)
  live selected = editor.selected_id.map(id => "{id}")
  live tree = tree_view.tree(
    @items,
    selected: @selected,
    selects_branches: true,
    on.select: navigation.edit_row(value.to_int()),
  )

  <section class="outline" aria-label="Conversation">
    <LaneHeadings/>
    <tree_view.Rows tree={@tree} label="Outline">
      view row(item) {
        <tree_view.TreeRow tree={@tree} row={item}>
          <OutlineRow at={item.position}/>
        </tree_view.TreeRow>
      }
    </tree_view.Rows>
  </section>
}

// A row has the same position in the tree as in the story.
fn tree_of(rows: [Row]) -> trees.Tree {
  trees.from_records(
    List.filled_by(rows.size, at => at),
    at => trees.Item { id: "{rows[at].id}", label: rows[at].words(), starts_open: true },
    at => parent_of(rows, at).map(parent => "{rows[parent].id}"),
  )
}

view OutlineRow(at: Size) {
  row = editor.story.rows.get(at) else return

  <span
    class="outline-row {row.kind.name}"
    class.unheard={analysis.problems[at].has(:unreachable)}
    class.on-route={navigation.panel == :play and player.heard.has(at)}
    data-row={row.id}
  >
    <span class="says">
      if row.kind.is_spoken {
        <b class="speaker">"{speaker_of(row)} "</b>
      } else {
        <KindIcon kind={row.kind}/>
      }
      <span class="words">{caption(editor.story.rows, row)}</span>
      <Needs row={row}/>
      <Sets row={row}/>
      for i, problem in analysis.problems[at] key i { <ProblemBadge problem={problem}/> }
    </span>
    if row.kind.is_spoken { <span class="code">{code_of(row.id)}</span> }
    <Lanes at={at}/>
  </span>
}
