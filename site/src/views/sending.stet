// A character's pickups, and the batch that they've been sent.
import fields
import icons { Icon }
import extra/data_table
import widgets/dialog
import ../rules/exports { batch_as_csv, batch_as_text }
import ../rules/ids { RowId, code_of }
import ../rules/pickups { pickups_of }
import ../rules/recordings { Batch }
import ../rules/script { Script }
import ../state/editor
import ../state/story_files
import ../state/studio
import ./parts { Spoken }

pub view Pickups(script: Script) {
  live count = pickups_of(editor.story, script).size

  // A story from before such names were one character may have a batch under each.
  batches = editor.story.batches.filter(batch => batch.is_for(script.key))

  <section class="pickups" aria-label="Pickups" tabindex="-1">
    <div>
      <p>
        <b>{@count.with_noun("pickup", "pickups")}</b>
        <small class="hint">
          if not batches.is_empty() {
            "Confirm or cancel the open batch before you send another."
          } else if @count == 0 {
            "There's nothing to record."
          } else {
            "The New and Changed lines that have words and can be heard."
          }
        </small>
      </p>
      <button disabled={@count == 0 or not batches.is_empty()} on.click={studio.send(script)}>
        <Icon name={icons.send}/>"Send pickups"
      </button>
    </div>
    // If another tab replaces the batch, a half-made confirmation mustn't pass to the new one.
    for batch in batches key batch { <OpenBatch batch={batch}/> }
  </section>
}

view OpenBatch(batch: Batch) {
  var is_confirming = false

  fn download(contents: Str, extension: Str) {
    story_files.download(contents, batch.title, "{batch.character} pickups", extension)
  }

  <div class="batch">
    <p>
      <b>"Open batch of {batch.lines.size.with_noun("line", "lines")}"</b>
      <small class="hint">"It stays as it was sent, whatever you edit."</small>
    </p>
    <button on.click={download(batch_as_text(batch), "txt")}>
      <Icon name={icons.download}/>"Batch as text"
    </button>
    <button on.click={download(batch_as_csv(batch), "csv")}>
      <Icon name={icons.download}/>"Batch as CSV"
    </button>
    <button on.click={@is_confirming = true}><Icon name={icons.check}/>"Confirm…"</button>
    <button class="ghost" on.click={studio.cancel(batch)}>"Cancel batch"</button>
  </div>
  if @is_confirming {
    <Confirmation batch={batch} on.close={@is_confirming = false}/>
  }
}

data SentEntry { id: RowId, code: Text, words: Text, direction: Text }
SentEntry is fields.Fields

view Confirmation(batch: Batch, on.close) {
  live columns = [
    data_table.column("code", "ID", sortable: false, width: 100, cell_class: "wrap"),
    data_table.column("words", "Line, as it was sent", sortable: false, cell_class: "wrap"),
  ]
  live entries = batch.lines.map(line => SentEntry {
    id: line.id,
    code: code_of(line.id),
    words: line.words,
    direction: line.direction,
  })

  live table =
    data_table.table(@entries, entry => entry.code, @columns, is_paged: false, selectable: true)

  task tick_all { @table.select_all() }

  fn confirm() {
    studio.confirm(batch, Set.of(@table.selected_rows().map(entry => entry.id)))
    on.close()
  }

  <dialog.Dialog class="confirmation" aria-label="Confirm the batch" on.close={on.close()}>
    <h2>"Confirm what {batch.character} recorded"</h2>
    <p>"Untick any line that wasn't recorded. The batch then closes."</p>
    <data_table.Table table={@table} label="Lines sent" cards={false} style.max-height="50dvh">
      view cell(entry, field) {
        if field == "code" {
          {entry.code}
        } else {
          <Spoken words={entry.words} direction={entry.direction}/>
        }
      }
    </data_table.Table>
    <footer>
      <button on.click={on.close()}>"Not yet"</button>
      <button class="primary" on.click={confirm()}>
        "Confirm {@table.selected.size.with_noun("line", "lines")}"
      </button>
    </footer>
  </dialog.Dialog>
}
