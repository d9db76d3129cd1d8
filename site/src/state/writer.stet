// This browser's prefix. It's kept apart from the story, so that Undo and files can't change it.
import storage
import widgets/toasts
import ../rules/ids { Prefix, first_prefix }

live saved = storage.slot(
  "prefix",
  first_prefix,
  area: :unsent,
  shows_notice: false,
  on.outside_change: remember(),
)

// It's the last that the slot had, and outlasts a clearing of the site's data.
var chosen: Prefix? = @saved.found

pub live prefix: Prefix = @chosen else first_prefix

fn remember() {
  if @saved.found is some(found) { @chosen = found }
}

// A tab that was frozen hasn't heard that another has changed it.
pub fn latest_prefix() -> Prefix {
  @saved.read_again()
  @prefix
}

// It never saves over a prefix, which another tab may have chosen since.
pub fn keep_prefix_saved() {
  if @chosen is some(chosen) and Storage.get(:unsent, "prefix") is none { @saved.set(chosen) }
}

pub fn set_prefix(prefix: Prefix) {
  @chosen = prefix
  @saved.set(prefix)
  if @saved.has_failed {
    toasts.show("This browser couldn't save your prefix, so a reload will lose it.", kind: :error)
  }
}
