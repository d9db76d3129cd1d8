import icons { Icon }
import ../rules/characters { speaker_of }
import ../rules/facts { Mark, is_true, nothing_true }
import ../rules/flow { Visit }
import ../rules/playing { outcome }
import ../state/analysis
import ../state/editor
import ../state/player
import ../wording { caption, describe, explain, explain_dead_end, title_of, tone_of }
import ./parts { KindIcon, Needs, Sets }

pub view PlayPanel() {
  <section class="play" aria-label="Playthrough">
    <header>
      <h2>
        if player.source is :choices(_, _) { "Your playthrough" } else { "Sample route" }
      </h2>
      if player.steps_shown is not none {
        <button class="small" on.click={player.skip_ahead()}>
          <Icon name={icons.skip_forward}/>"Skip ahead"
        </button>
      }
      <button class="ghost small" on.click={player.start_over()}>
        <Icon name={icons.rotate_ccw}/>"Start over"
      </button>
    </header>
    <CameWith/>
    <div class="panel" follow={player.route.size} tabindex="0" role="group" aria-label="Transcript">
      <ol class="transcript">
        for visit in player.transcript key visit.at { <Step visit={visit}/> }
      </ol>
      <div class="replies" role="group" aria-label="Replies">
        for visit in player.menu key visit.at { <ReplyButton visit={visit}/> }
      </div>
      <div class="verdict" role="status">
        if player.steps_shown is none { <Verdict/> }
      </div>
    </div>
    <FactsNow/>
  </section>
}

view CameWith() {
  open_facts = editor.story.facts.filter(fact => fact.start == :either)

  if open_facts.is_empty() or player.route.is_empty() { return }

  <div class="came-with" role="group" aria-label="True at the start">
    <small class="muted">"True at the start:"</small>
    for fact in open_facts {
      <label class="mark fact-{fact.id}">
        <input
          type="checkbox"
          checked={is_true(player.came_with, fact.id)}
          on.change={player.come_with(Mark { fact: fact.id, value: checked })}
        />
        {fact.label()}
      </label>
    }
  </div>
}

view Step(visit: Visit) {
  row = editor.story.rows.get(visit.at) else return
  is_heard = analysis.flow.permits(visit)

  <li class="step {row.kind.name}" class.skipped={not is_heard}>
    if row.kind.is_spoken {
      <b class="speaker">"{speaker_of(row)} "</b>
    } else {
      <KindIcon kind={row.kind}/>
    }
    <span class="words">{caption(editor.story.rows, row)}</span>
    if is_heard {
      <Sets row={row}/>
    } else {
      <small>" Skipped. It only plays" <Needs row={row}/></small>
    }
    if row.kind == :reply {
      <button
        class="ghost icon small"
        aria-label="Take back “{row.words()}”"
        data-tip="Choose again from here"
        on.click={player.rewind(visit.at)}
      >
        <Icon name={icons.undo_2}/>
      </button>
    }
  </li>
}

view ReplyButton(visit: Visit) {
  row = editor.story.rows.get(visit.at) else return
  is_offered = analysis.flow.permits(visit)

  <button class="plain" disabled={not is_offered} on.click={player.choose(visit.at)}>
    if not is_offered { <Icon name={icons.lock}/> }
    <span class="words">{row.words()}</span>
    if not is_offered { <Needs row={row}/> }
  </button>
}

view Verdict() {
  if player.route.last() is some(last) {
    match player.source {
      :choices(_, _) => <Outcome last={last}/>
      :arrival(_, mark) => <p class="alert">
        "This route arrives with {describe(editor.story, mark)}."
      </p>
      :problem(_, problem) => <p class="alert {tone_of(problem)}">
        "{title_of(problem)}. {explain(editor.story, analysis.reach, last.at, problem)}"
      </p>
    }
    if player.source is not :choices(_, _)
        and player.source is not :problem(_, :dead_end(_))
        and player.menu.is_empty() {
      <button class="small" on.click={player.play_on()}>"Play on from here"</button>
    }
  } else if player.source is :choices(_, _) {
    <p class="muted">"There's nothing to play yet."</p>
  } else {
    <p class="alert">"The story has changed, and there's no longer such a route."</p>
  }
}

view Outcome(last: Visit) {
  match outcome(analysis.flow, last) {
    :choosing => {}
    :ended => <p class="alert success">"The conversation ends here."</p>
    :stuck(cause) => <p class="alert danger">"Dead end. {explain_dead_end(cause)}"</p>
  }
}

view FactsNow() {
  facts = player.route.last().map(last => analysis.flow.facts_after(last)) else nothing_true
  true_now = editor.story.facts.filter(fact => is_true(facts, fact.id))

  <footer class="facts-now">
    <small class="muted">
      if true_now.is_empty() { "No fact is true now." } else { "True now:" }
    </small>
    for fact in true_now { <span class="mark fact-{fact.id}">{fact.label()}</span> }
  </footer>
}
