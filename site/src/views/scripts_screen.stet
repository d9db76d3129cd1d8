// The recording scripts, one character at a time, and the cut lines.
import fields
import icons { Icon }
import extra/data_table { DataTable }
import widgets/tabs
import ../rules/characters { CharacterKey }
import ../rules/exports { as_csv, as_text, quoted, unheard_note }
import ../rules/ids { code_of }
import ../rules/pickups { cut_lines, pickups_of, with_batches }
import ../rules/recordings { Status, status_of }
import ../rules/rows { Row }
import ../rules/script { LineToRead, Script, scripts_of }
import ../rules/story { Story }
import ../state/analysis
import ../state/editor
import ../state/navigation
import ../state/story_files
import ./cut_sheet { CutSheet }
import ./line_recording { RecordingButtons, WhatWasRecorded }
import ./parts { Spoken, StatusMark }
import ./sending { Pickups }

type Sheet = script(Script) | cuts

// A choice outlasts edits of its sheet, and a visit to the outline.
type Choice = script_of(CharacterKey) | cuts

// The first sheet is shown until there's a choice, and while the chosen character has no script.
var choice: Choice? = none

fn choice_of(sheet: Sheet) -> Choice {
  if sheet is :script(script) { :script_of(script.key) } else { :cuts }
}

pub view ScriptsScreen() {
  live scripts = with_batches(editor.story, scripts_of(editor.story, analysis.reach))
  live cuts = cut_lines(editor.story)
  live sheets = @scripts.map(script => Sheet.script(script)) + [Sheet.cuts]
  live chosen: Sheet = @sheets.first_where(sheet => choice_of(sheet) == @choice) else @sheets[0]

  if @scripts.is_empty() and @cuts.is_empty() {
    <p class="empty">
      "Nobody speaks yet. Add a line to the outline, and its speaker gets a script."
    </p>
  } else {
    <div class="scripts-screen">
      <section class="panel cast">
        <h2>"Cast"</h2>
        <tabs.Tabs
          id="cast"
          aria-label="Cast"
          is_vertical
          items={@sheets}
          selected={@chosen}
          on.select={@choice = choice_of(value)}
        >
          view label(sheet) {
            if sheet is :script(script) {
              <CastMember script={script}/>
            } else {
              <span class="cuts">"Cut lines"</span>
              <small>" {@cuts.size.with_noun("recording", "recordings")}"</small>
            }
          }
        </tabs.Tabs>
        <button on.click={download(as_csv(@scripts), "cast", "csv")}>
          <Icon name={icons.download}/>"Whole cast as CSV"
        </button>
      </section>
      <tabs.Panel id="cast">
        match @chosen {
          :script(script) => <ScriptSheet key={script.key} script={script}/>
          :cuts => <CutSheet cuts={@cuts}/>
        }
      </tabs.Panel>
    </div>
  }
}

view CastMember(script: Script) {
  lines = script.lines.size.with_noun("line", "lines")
  pickups = pickups_of(editor.story, script).size.with_noun("pickup", "pickups")

  <span>{script.character}</span>
  <small>
    " {lines}, {pickups}"
    if editor.story.batch_position(script.key) is not none { ", " <b>"batch open"</b> }
  </small>
}

fn download(contents: Str, name: Str, extension: Str) {
  story_files.download(contents, editor.story.title, name, extension)
}

// A line as the table sorts, searches and filters it, with the row that it came from.
data ScriptEntry {
  row: Row,
  code: Text,
  text: Text,
  direction: Text,
  lead_ins: Text,
  scene: Text,
  can_be_heard: Bool,
  status: Status,
}

ScriptEntry is fields.Fields

fn entry_of(story: Story, line: LineToRead) -> ScriptEntry {
  ScriptEntry {
    row: line.row,
    code: code_of(line.row.id),
    text: line.row.words(),
    direction: line.row.content.direction,
    lead_ins: line.lead_ins.map(quoted).join("\n"),
    scene: line.scene.words(),
    can_be_heard: line.can_be_heard,
    status: status_of(story.recordings, line.row),
  }
}

view ScriptSheet(script: Script) {
  live columns = [
    data_table.column("code", "ID"),
    data_table.column("text", "Line", cell_class: "wrap", also_shows: ["direction"]),
    data_table.column(
      "lead_ins",
      "Comes after",
      sortable: false,
      cell_class: "wrap",
      searchable: false,
    ),
    data_table.column("scene", "Scene", filter: true),
    data_table.column(
      "status",
      "Status",
      options: Status.all.map(status => data_table.FilterOption {
        value: status.name,
        label: status.label,
      }),
      searchable: false,
    ),
  ]
  live entries = script.lines.map(line => entry_of(editor.story, line))
  live table = data_table.table(@entries, entry => entry.code, @columns)

  <article class="script">
    <header>
      <hgroup>
        <h2>{script.character}</h2>
        <p>
          "{script.lines.size.with_noun("line", "lines")}, {script.word_count().with_noun("word", "words")}"
        </p>
      </hgroup>
      <button
        disabled={script.lines.is_empty()}
        on.click={download(as_csv([script]), script.character, "csv")}
      >
        "Download CSV"
      </button>
      <button
        class="primary"
        disabled={script.lines.is_empty()}
        on.click={download(as_text(editor.story.title, script), script.character, "txt")}
      >
        <Icon name={icons.download}/>"Download script"
      </button>
    </header>
    <Pickups script={script}/>
    <DataTable table={@table} label="Lines" empty="{script.character} has no lines left.">
      view cell(entry, field) { <Cell entry={entry} field={field}/> }
    </DataTable>
  </article>
}

view Cell(entry: ScriptEntry, field: Str) {
  match field {
    "code" => <button
      class="link line-code"
      data-tip="Show in the outline"
      on.click={navigation.edit_row(entry.row.id)}
    >
      {entry.code}
    </button>
    "text" => <div>
      <Spoken words={entry.text} direction={entry.direction}/>
      <WhatWasRecorded row={entry.row}/>
      if not entry.can_be_heard { <span class="badge lost">{unheard_note}</span> }
    </div>
    "lead_ins" => <div class="lead-ins hint">{entry.lead_ins}</div>
    "status" => <div class="line-recording">
      <StatusMark status={entry.status}/><RecordingButtons row={entry.row}/>
    </div>
    else => "{entry.scene}"
  }
}
