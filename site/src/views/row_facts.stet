// The facts that the selected row requires, sets and mentions, and those that it arrives with.
import icons { Icon }
import text_search
import widgets/combobox { Option }
import ../rules/evidence { can_happen, truth_on_arrival }
import ../rules/facts { Fact, Mark, no, set_mark, yes }
import ../rules/mentions { set_mentioned }
import ../rules/rows { Row }
import ../state/analysis
import ../state/editor
import ../state/navigation
import ../state/writing { rewrite }

pub view FactFields(row: Row, at: Size) {
  live both_ways = editor.story.facts.flat_map(fact => [yes(fact.id), no(fact.id)])

  fn mention(marks: List<Mark>) {
    facts = editor.story.facts
    rewrite(row.id, content => set_mentioned(edit content, facts, marks.map(mark => mark.fact)))
  }

  <MarkField
    id="needs"
    label="Requires"
    marks={row.content.needs}
    offered={@both_ways}
    on.change={rewrite(row.id, content => content.needs = copy value)}
  />
  if row.kind.is_spoken {
    <MarkField
      id="sets"
      label="Sets"
      marks={row.content.sets}
      offered={@both_ways}
      on.change={rewrite(row.id, content => content.sets = copy value)}
    />
    <MarkField
      id="mentions"
      label="Mentions"
      marks={analysis.mentions[at].map(yes)}
      offered={@both_ways.filter(mark => mark.value)}
      on.change={mention(value)}
    />
  }
}

view MarkField(id: HtmlName, label: Str, marks: [Mark], offered: [Mark], on.change: List<Mark>) {
  var search = ""

  // A later choice replaces an earlier one about the same fact.
  fn choose(options: List<Option>) {
    var chosen = List<Mark>()
    for option in options {
      mark = offered.first_where(other => option_of(other).value == option.value) else continue
      set_mark(edit chosen, mark.fact, mark.value)
    }

    on.change(chosen)
  }

  <div class="field {id}-field">
    <label for={id}>{label}</label>
    <combobox.MultiSelect
      id={id}
      placeholder="Pick a fact"
      chosen={marks.map(mark => option_of(mark))}
      options={offered
        .map(mark => option_of(mark))
        .filter(option => text_search.contains(option.label, @search))}
      no_options="To add a fact, open the Facts tab."
      on.search={@search = value}
      on.change={choose(value)}
    />
  </div>
}

fn option_of(mark: Mark) -> Option {
  name = editor.story.fact_label(mark.fact)
  Option { value: "{mark.fact} {mark.value}", label: if mark.value { name } else { "not {name}" } }
}

pub view OnArrival(row: Row, at: Size) {
  <h3>"On arrival"</h3>
  if not can_happen(analysis.reach, :arrives, at) {
    <p class="muted">"No route arrives here."</p>
  } else if editor.story.facts.is_empty() {
    <p class="muted">"The story has no facts yet."</p>
  } else {
    <ul class="arrival">
      for fact in editor.story.facts { <Arrival row={row} at={at} fact={fact}/> }
    </ul>
  }
}

view Arrival(row: Row, at: Size, fact: Fact) {
  truth = truth_on_arrival(analysis.reach, at, fact.id) else return

  <li class="fact-{fact.id}">
    <span class="lane" data-truth={truth.label}></span>
    <p><b>{fact.label()}</b> " is {truth.label} true"</p>
    if truth == :sometimes_true {
      <RouteButton row={row} mark={yes(fact.id)}/>
      <RouteButton row={row} mark={no(fact.id)}/>
    }
  </li>
}

view RouteButton(row: Row, mark: Mark) {
  words = "Play a route where {editor.story.fact_label(mark.fact)} is {mark.value}"

  <button
    class="ghost small"
    aria-label={words}
    data-tip={words}
    on.click={navigation.play_route(:arrival(row.id, mark))}
  >
    <Icon name={icons.play}/>"{mark.value}"
  </button>
}
