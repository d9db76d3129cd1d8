import icons { Icon }
import ../rules/evidence { can_happen }
import ../rules/problems { Finding }
import ../rules/rows { scene_of }
import ../state/analysis
import ../state/editor
import ../state/navigation
import ../state/selection
import ../wording { caption, explain }
import ./parts { ProblemBadge }

pub view ProblemList() {
  <section class="panel problems" aria-label="Problems">
    <h2>{analysis.findings.size.with_noun("problem", "problems")}</h2>
    <p class="hint">"Every route is checked as you write. Click any row to change it."</p>
    if analysis.findings.is_empty() and not editor.story.rows.is_empty() {
      <p class="all-clear">
        <Icon name={icons.circle_check}/>
        "Every line can be heard, nothing is mentioned too early, and every route has an ending."
      </p>
    }
    <ul>
      for i, finding in analysis.findings key i { <ProblemCard finding={finding}/> }
    </ul>
  </section>
}

view ProblemCard(finding: Finding) {
  rows = editor.story.rows
  row = rows.get(finding.at) else return

  <li class="problem" class.selected={selection.id == row.id}>
    <header>
      <ProblemBadge problem={finding.problem}/>
      <small class="muted">{rows[scene_of(rows, finding.at)].words()}</small>
    </header>
    <button class="plain words" on.click={navigation.edit_row(row.id)}>{caption(rows, row)}</button>
    <p>
      {explain(editor.story, analysis.reach, finding.at, finding.problem)}
      if finding.more_rows > 0 {
        " That cuts off {finding.more_rows.with_noun("more row", "more rows")}."
      }
    </p>
    if can_happen(analysis.reach, finding.problem.event(), finding.at) {
      <button class="small" on.click={navigation.play_route(:problem(row.id, finding.problem))}>
        <Icon name={icons.play}/>
        if finding.problem == :unreachable { "Play a route past it" } else { "Play a route to it" }
      </button>
    }
  </li>
}
