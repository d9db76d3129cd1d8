import widgets/dialog
import ../rules/ids { typed_prefix }
import ../state/writer

pub view PrefixDialog(on.close) {
  var typed: Text = writer.prefix
  var was_refused = false

  fn submit() {
    prefix = typed_prefix(@typed) else {
      @was_refused = true
      return
    }

    writer.set_prefix(prefix)
    on.close()
  }

  <dialog.Dialog aria-label="Identifier prefix" on.close={on.close()}>
    <h2>"Identifier prefix"</h2>
    <p>
      "Rows that you add in this browser start with it, as in AK0043. Choose one that no other writer has. Rows that exist keep theirs."
    </p>
    <form on.submit={submit()}>
      <label>
        "Prefix"
        <input
          autofocus
          autocomplete="off"
          spellcheck="false"
          aria-invalid={@was_refused}
          value={edit @typed}
        />
      </label>
      if @was_refused {
        <p class="alert danger" role="alert">
          "A prefix has to be one to four letters, A to Z. Yours is still {writer.prefix}."
        </p>
      }
      <footer>
        <button type="button" on.click={on.close()}>"Cancel"</button>
        <button class="primary">"Set prefix"</button>
      </footer>
    </form>
  </dialog.Dialog>
}
