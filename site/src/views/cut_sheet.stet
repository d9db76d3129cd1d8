// The recordings whose rows have been deleted.
import fields
import icons { Icon }
import extra/data_table { DataTable }
import ../rules/exports { cuts_as_csv }
import ../rules/ids { RowId, code_of }
import ../rules/recordings { Recording }
import ../state/editor
import ../state/story_files
import ../state/studio
import ./parts { Spoken }

data CutEntry { id: RowId, code: Text, character: Text, words: Text, direction: Text }
CutEntry is fields.Fields

fn entry_of(cut: Recording) -> CutEntry {
  CutEntry {
    id: cut.id,
    code: code_of(cut.id),
    character: cut.character,
    words: cut.words,
    direction: cut.direction,
  }
}

pub view CutSheet(cuts: [Recording]) {
  live columns = [
    data_table.column("code", "ID"),
    data_table.column("character", "Character", filter: true),
    data_table.column("words", "Line, as recorded", cell_class: "wrap", also_shows: ["direction"]),
    data_table.actions_column("Forget", width: 90),
  ]
  live entries = cuts.map(entry_of)
  live table = data_table.table(@entries, entry => entry.code, @columns)

  <article class="script" tabindex="-1">
    <header>
      <hgroup>
        <h2>"Cut lines"</h2>
        <p>"Their rows have been deleted, so their audio can come out of the game."</p>
      </hgroup>
      <button
        class="primary"
        disabled={cuts.is_empty()}
        on.click={story_files.download(cuts_as_csv(cuts), editor.story.title, "cut lines", "csv")}
      >
        <Icon name={icons.download}/>"Download CSV"
      </button>
    </header>
    <DataTable table={@table} label="Cut lines" empty="No recorded line has been cut.">
      view cell(entry, field) {
        match field {
          "code" => <span class="line-code">{entry.code}</span>
          "character" => "{entry.character}"
          "words" => <div><Spoken words={entry.words} direction={entry.direction}/></div>
          else => <button
            class="small"
            aria-label="Forget {entry.code}"
            on.click={studio.drop_recording(entry.id)}
          >
            "Forget"
          </button>
        }
      }
    </DataTable>
  </article>
}
