// This browser's prefix. It's kept apart from the story, so that Undo and files can't change it.
import storage
import widgets/toasts
import ../rules/ids { Prefix, first_prefix }

live saved = storage.slot("prefix", first_prefix, area: :unsent, shows_notice: false)

pub live prefix: Prefix = @saved.value

// A tab that was frozen hasn't heard that another has changed it.
pub fn latest_prefix() -> Prefix {
  @saved.read_again()
  @saved.value
}

pub fn set_prefix(prefix: Prefix) {
  @saved.set(prefix)
  if @saved.has_failed {
    toasts.show("This browser couldn't save your prefix, so a reload will lose it.", kind: :error)
  }
}
