import extra/tree_view
import extra/tree_view/movable
import ../rules/characters { speaker_of }
import ../rules/ids { code_of, id_of }
import ../rules/recordings { status_of }
import ../rules/wiring { jumps_to }
import ../state/analysis
import ../state/editor
import ../state/navigation
import ../state/player
import ../state/selection
import ../state/writing
import ../wording { caption }
import ./lanes { LaneHeadings, Lanes }
import ./parts { KindIcon, Needs, ProblemBadge, Sets, StatusMark }
import ./toolbar { AddButtons }

pub view Outline() {
  live deepest = editor.story.rows.map(row => row.depth).max() else 0
  live selected = selection.id.map(code_of)
  live tree = tree_view.tree(
    writing.tree,
    selected: @selected,
    selects_branches: true,
    on.select: navigation.edit_row(id_of(value)),
  )

  <section
    class="outline"
    aria-label="Conversation"
    style.--deepest="{@deepest}"
    style.--lane-count="{editor.story.facts.size}"
  >
    <LaneHeadings><AddButtons/></LaneHeadings>
    if editor.story.rows.is_empty() {
      <p class="empty">"The outline is empty. Add a scene to begin."</p>
    }
    <movable.Movable tree={@tree} label="Outline" into_leaves on.move={writing.move(value)}>
      view text(item) { <OutlineRow at={item.position}/> }
    </movable.Movable>
  </section>
}

view OutlineRow(at: Size) {
  row = editor.story.rows.get(at) else return
  status = status_of(editor.story.recordings, row)

  <span
    class="outline-row {row.kind.name}"
    class.unheard={analysis.problems[at].has(:unreachable)}
    class.on-route={navigation.panel == :play and player.heard.has(at)}
    data-row={code_of(row.id)}
  >
    <span class="says">
      if row.kind.is_spoken {
        <b class="speaker">"{speaker_of(row)} "</b>
      } else {
        <KindIcon kind={row.kind}/>
      }
      <span class="words">{caption(editor.story.rows, row)}</span>
      if row.kind == :scene {
        ways_in = jumps_to(editor.story.rows, at).size
        if ways_in > 1 {
          <small class="shared hint">" shared by {ways_in} jumps"</small>
        }
      }
      <Needs row={row}/>
      <Sets row={row}/>
      for i, problem in analysis.problems[at] key i { <ProblemBadge problem={problem}/> }
      if row.kind.is_spoken and status != :new { " " <StatusMark status={status}/> }
    </span>
    if row.kind.is_spoken { <span class="code">{code_of(row.id)}</span> }
    <Lanes at={at}/>
  </span>
}
