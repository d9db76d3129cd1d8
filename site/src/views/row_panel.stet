// The form for the selected row.
import text_search
import ../rules/evidence { can_happen }
import ../rules/facts { set_mark, yes }
import ../rules/ids { code_of, id_of }
import ../rules/problems { Problem }
import ../rules/recordings { status_of }
import ../rules/rows { Row, scene_of }
import ../rules/script { cast_of }
import ../rules/wiring { jump_target, jumps_to }
import ../state/analysis
import ../state/editor
import ../state/navigation
import ../state/selection
import ../state/writing { rewrite }
import ../wording { explain, tone_of }
import ./line_recording { RecordingButtons, WhatWasRecorded }
import ./parts { KindIcon, StatusMark }
import ./row_facts { FactFields, OnArrival }
import ./story_fields { StoryCombobox, StoryInput, StoryTextArea }
import ./toolbar { RowButtons }

pub view RowPanel() {
  <section class="panel row-panel" aria-label="Selected row">
    if selection.position is some(at) {
      <RowForm key={editor.story.rows[at].id} at={at}/>
    } else {
      <p class="empty">"Click a row in the outline to edit it."</p>
    }
  </section>
}

view RowForm(at: Size) {
  row = editor.story.rows.get(at) else return

  <header>
    <KindIcon kind={row.kind}/>
    <h2>{row.kind.label}</h2>
    if row.kind.is_spoken { <span class="code">{code_of(row.id)}</span> }
    <RowButtons row={row}/>
  </header>
  match row.kind {
    :line | :reply => <SpokenFields row={row}/>
    :jump => <JumpField row={row} at={at}/>
    :scene | :ending => <TextField row={row} label="Title"/>
  }
  if row.kind == :scene { <WaysIn at={at}/> } else { <FactFields row={row} at={at}/> }
  for i, problem in analysis.problems[at] key i {
    <ProblemNote row={row} at={at} problem={problem}/>
  }
  <OnArrival row={row} at={at}/>
}

view TextField(row: Row, label: Str) {
  <label>
    {label}
    <StoryTextArea
      field={:words(row.id)}
      text={row.content.text}
      id="row-text"
      class="words"
      rows="1"
      on.keydown.enter={
        // With Ctrl or ⌘, it's the shortcut that adds a reply.
        if event.ctrl or event.meta { return }
        event.prevent_default()
        if row.kind.holds_rows { writing.add(:line) }
      }
    />
  </label>
}

view SpokenFields(row: Row) {
  status = status_of(editor.story.recordings, row)

  <TextField row={row} label="Words"/>
  <div class="field-pair">
    if row.kind == :line { <SpeakerField row={row}/> }
    <label>
      "Direction"
      <StoryInput
        field={:direction(row.id)}
        text={row.content.direction}
        placeholder="A note for the actor"
      />
    </label>
  </div>
  if status != :new {
    <div class="line-recording">
      <StatusMark status={status}/>
      <RecordingButtons row={row}/>
      <WhatWasRecorded row={row}/>
    </div>
  }
}

view SpeakerField(row: Row) {
  live others = cast_of(editor.story).filter(name => name != row.content.speaker.trim())

  <div class="field">
    <label for="speaker">"Speaker"</label>
    <StoryCombobox
      field={:speaker(row.id)}
      text={row.content.speaker}
      id="speaker"
      options={@others.filter(name => text_search.contains(name, row.content.speaker))}
    />
  </div>
}

view JumpField(row: Row, at: Size) {
  rows = editor.story.rows
  target = jump_target(rows, at).map(scene => rows[scene].id)

  <label>
    "Leads to"
    <select
      id="row-text"
      value={target.map(code_of) else ""}
      on.change={rewrite(row.id, content => content.target = id_of(value))}
    >
      <option value="">"Choose a scene further down"</option>
      for scene in rows[at..].filter(below => below.kind == :scene) {
        <option value={code_of(scene.id)}>{scene.words()}</option>
      }
    </select>
  </label>
  if target is not none {
    <p><button class="link" on.click={navigation.edit_row(target)}>"Go to that scene"</button></p>
  }
}

view WaysIn(at: Size) {
  rows = editor.story.rows

  if at == 0 { <p class="muted">"The conversation starts here."</p> }
  <ul class="ways-in">
    for jump in jumps_to(rows, at) {
      <li>
        <button class="link" on.click={navigation.edit_row(rows[jump].id)}>
          "Jump from {rows[scene_of(rows, jump)].words()}"
        </button>
      </li>
    }
  </ul>
}

view ProblemNote(row: Row, at: Size, problem: Problem) {
  <div class="alert {tone_of(problem)}">
    <p>{explain(editor.story, analysis.reach, at, problem)}</p>
    if problem is :too_early(fact) and can_happen(analysis.reach, :arrives_with(yes(fact)), at) {
      <button
        class="link"
        on.click={rewrite(row.id, content => set_mark(edit content.needs, fact, true))}
      >
        "Require that fact"
      </button>
    }
  </div>
}
