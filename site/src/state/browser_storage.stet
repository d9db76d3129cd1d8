// The story's place in the browser's storage. What a tab shows is editor.story, and never the
// slot's value, which goes back to the sample if storage is cleared, and takes no notice of other
// tabs after a save has failed.
import page
import storage
import ../rules/open_story { Stored }
import ../rules/story { Story }
import ../rules/story_file { for_storage, read_story }
import ../sample { sample_story }

pub const story_key = "story"
const era_key = "era"

live slot = storage.slot(
  story_key,
  sample_story(),
  from_text: read_story,
  to_text: for_storage,
  area: :unsent,
  shows_notice: false,
)

pub live is_unreadable = @slot.is_unreadable

pub fn contents() -> Stored {
  Stored { text: Storage.get(:unsent, story_key), era: Storage.get(:unsent, era_key) }
}

// Returns none if storage had no story that could be read, when the slot last looked.
pub fn found() -> Story? {
  if @is_unreadable { none } else { @slot.found }
}

pub fn read_again() { @slot.read_again() }

// Returns what's then in storage, or none if the browser refused. Only editor.save may call it.
pub fn store(story: Story) -> Stored? {
  if Storage.get(:unsent, era_key) is none { _ = Storage.set(:unsent, era_key, page.uuid()) }
  @slot.set(story)
  if @slot.has_failed { none } else { contents() }
}
