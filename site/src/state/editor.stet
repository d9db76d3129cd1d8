// The story that's open, the row that's selected, and the history for Undo.
import page
import router
import storage
import extra/undo
import widgets/toasts
import ../rules/ids { RowId }
import ../rules/open_story { OpenStory, Stored }
import ../rules/story { Story }
import ../rules/story_file { for_storage, read_story }
import ../sample { sample_story }
import ./writer

data Version { story: Story, selected_id: RowId? }

var history = undo.History<Version>.new(max_steps: 200)

// The field that the last change was typed in. More typing there is part of the same step, until
// the focus moves.
var typing_in: Text? = none

// The field that an overtaken tab last refused typing in, until the focus moves.
var refused_in: Text? = none

live saved = storage.slot(
  "story",
  sample_story(),
  from_text: read_story,
  to_text: for_storage,
  area: :unsent,
  shows_notice: false,
)

// The slot's value isn't what's shown. It goes back to the sample if storage is cleared, and takes
// no notice of other tabs after a save has failed.
var open = OpenStory(stored(), @saved.found, sample_story())
live other_tabs = storage.watch("story", on.outside_change: catch_up())

fn stored() -> Stored {
  Stored { text: Storage.get(:unsent, "story"), era: Storage.get(:unsent, "era") }
}

// Before a slot saves over text that it couldn't read, it copies that to "story.unread", or if
// that's taken to "story.unread.2", and so on.
live set_aside = storage.slot("story.unread", "", from_text: as_written, area: :unsent)

fn as_written(text: Str) -> Text? { text }

pub live story = @open.story
pub live standing = @open.standing
pub live is_unreadable = @saved.is_unreadable
pub live has_unreadable_text = @is_unreadable or @set_aside.found is not none
pub live can_undo = @history.can_undo()
pub live can_redo = @history.can_redo()

pub var selected_id: RowId? = none
pub live selected_at: Size? = if @selected_id is some(id) { @story.position_of(id) } else { none }

task guard_unsaved_work {
  run while @standing.is_unsaved

  await router.ask_before_leaving("Leave without saving the story?")
}

// Returns the latest, if there have been several.
pub fn unreadable_text() -> Text? {
  if @is_unreadable { return Storage.get(:unsent, "story") }
  copies = Storage.keys(:unsent).filter(key => key.starts_with("story.unread"))
  Storage.get(:unsent, try copies.max_by(key => (key.size, key[..])))
}

pub fn select(id: RowId?) {
  @selected_id = id
  end_step()
}

pub fn end_step() {
  @typing_in = none
  @refused_in = none
}

// Makes a change that can be undone, and saves it. Returns false if another tab got there first.
pub fn change(make_change: fn(edit Story), typed_in: Str? = none) -> ignorable Bool {
  var changed = copy @story
  make_change(edit changed)
  if changed == @story { return true }
  before = Version { story: @story, selected_id: @selected_id }
  if not may_edit(typed_in: typed_in) { return false }
  save(changed)
  if typed_in is none or typed_in != @typing_in { @history.record(before) }
  @typing_in = typed_in
  true
}

// Returns true if another tab's story has taken this one's place.
fn catch_up() -> ignorable Bool {
  now = stored()
  if now == @open.seen { return false }
  @saved.read_again()
  if not @open.catch_up(now, if @is_unreadable { none } else { @saved.found }) { return false }

  // Undo would erase the other tab's work.
  @history.clear()
  end_step()
  true
}

// A tab that was frozen hasn't heard of other tabs' saves, so it looks before each edit.
fn may_edit(typed_in: Str? = none) -> Bool {
  if not catch_up() and @standing != :overtaken { return true }

  // A message for each key would soon cover the page.
  if typed_in is none or typed_in != @refused_in {
    toasts.show("Another tab has changed the story, so that edit wasn't made.", kind: :error)
  }

  if @standing == :overtaken { @refused_in = typed_in }
  false
}

// Every change is saved here, so that even one that replaces the whole story frees no identifier.
fn save(take version: Story) {
  var edited = copy @story
  edited.restore(version)
  writer.keep_prefix_saved()
  if Storage.get(:unsent, "era") is none { _ = Storage.set(:unsent, "era", page.uuid()) }
  @saved.set(edited)
  @open.take_edit(edited, if @saved.has_failed { none } else { stored() })
}

pub fn undo_change() {
  if not @can_undo or not may_edit() { return }
  var version = Version { story: @story, selected_id: @selected_id }
  @history.undo(edit version)
  go_to(version)
}

pub fn redo_change() {
  if not @can_redo or not may_edit() { return }
  var version = Version { story: @story, selected_id: @selected_id }
  @history.redo(edit version)
  go_to(version)
}

fn go_to(version: Version) {
  save(version.story)
  select(version.selected_id)
}
