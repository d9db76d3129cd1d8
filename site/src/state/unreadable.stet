// Stored text that couldn't be read as a story, which someone may yet mend by hand.
import storage
import ./browser_storage

// Before a slot saves over text that it couldn't read, it copies that to "story.unread", or if
// that's taken to "story.unread.2", and so on.
const first_copy_key = "story.unread"

live first_copy = storage.slot(first_copy_key, "", from_text: as_written, area: :unsent)

fn as_written(text: Str) -> Text? { text }

pub live has_text = browser_storage.is_unreadable or @first_copy.found is not none

pub fn latest_text() -> Text? {
  if browser_storage.is_unreadable { return browser_storage.contents().text }
  copies = Storage.keys(:unsent).filter(key => key.starts_with(first_copy_key))
  Storage.get(:unsent, try copies.max_by(key => (key.size, key[..])))
}
