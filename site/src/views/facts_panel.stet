import icons { Icon }
import widgets/toasts
import ../rules/facts { Fact, FactId, Start, marked, max_facts }
import ../state/analysis
import ../state/editor
import ./story_fields { StoryInput }

pub view FactsPanel() {
  live is_full = editor.story.facts.size >= max_facts

  <section class="panel" aria-label="Story facts">
    <p class="hint">
      "At the start, a fact is False if it hasn't happened yet, True if it always has, or Either if only some players come with it true."
    </p>
    <p class="hint">
      "A line that has one of a fact's cue words mentions it. "
      "Put commas between cues, and end a word with * to take any ending, as in star* młyn*."
    </p>
    <ul tabindex="-1">
      for fact in editor.story.facts { <FactCard fact={fact}/> }
    </ul>
    <p>
      <button disabled={@is_full} on.click={add_fact()}><Icon name={icons.plus}/>"Add fact"</button>
    </p>
    if @is_full {
      <p class="hint">"A story can have up to {max_facts} facts."</p>
    }
  </section>
}

fn add_fact() {
  var added: FactId? = none
  if not editor.change(story => added = story.add_fact("")) { return }
  if added is some(id) { Window.focus("fact-name-{id}") }
}

view FactCard(fact: Fact) {
  live setters = editor.story.rows.count(row => marked(row.content.sets, fact.id) is not none)
  live needers = editor.story.rows.count(row => marked(row.content.needs, fact.id) is not none)
  live mentions = analysis.mentions.count(facts => facts.has(fact.id))

  fn set_start(start: Start) {
    editor.change(story => story.rewrite_fact(Fact { ..fact, start }))
  }

  fn remove() {
    if not editor.change(story => story.remove_fact(fact.id)) { return }
    toasts.show("Deleted “{fact.label()}” from every row. Undo brings it back.")
  }

  <li class="fact fact-{fact.id}">
    <StoryInput
      field={:fact_name(fact.id)}
      text={fact.name}
      id="fact-name-{fact.id}"
      aria-label="Name of fact {fact.id + 1}"
      placeholder="Fact {fact.id + 1}"
    />
    <button
      class="ghost icon small"
      aria-label="Delete {fact.label()}"
      data-tip="Delete this fact"
      on.click={remove()}
    >
      <Icon name={icons.trash_2}/>
    </button>
    <label>
      "Cue words"
      <StoryInput
        field={:cues(fact.id)}
        text={fact.cues}
        aria-label="Cue words for {fact.label()}"
      />
    </label>
    <label>
      "At the start"
      <select
        aria-label="At the start, {fact.label()}"
        value={fact.start}
        on.change={set_start(value)}
      >
        for start in Start.all { <option value={start.name}>{start.label}</option> }
      </select>
    </label>
    <p class="hint">
      "Changed by {@setters.with_noun("row", "rows")}, required by {@needers}, mentioned by {@mentions}"
    </p>
  </li>
}
