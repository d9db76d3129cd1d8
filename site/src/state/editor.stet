// The story that's open, the row that's selected, and the history for Undo.
import router
import storage
import extra/undo
import widgets/toasts
import ../rules/ids { RowId }
import ../rules/open_story { OpenStory }
import ../rules/story { Story }
import ../sample { sample_story }
import ./browser_storage
import ./writer

data Version { story: Story, selected_id: RowId? }

var history = undo.History<Version>.new(max_steps: 200)

// The field that the last change was typed in. More typing there is part of the same step, until
// the focus moves.
var typing_in: Text? = none

// The field that an overtaken tab last refused typing in, until the focus moves.
var refused_in: Text? = none

var open = OpenStory(browser_storage.contents(), browser_storage.found(), sample_story())
live other_tabs = storage.watch(browser_storage.story_key, on.outside_change: catch_up())

pub live story = @open.story
pub live standing = @open.standing
pub live can_undo = @history.can_undo()
pub live can_redo = @history.can_redo()

pub var selected_id: RowId? = none
pub live selected_at: Size? = if @selected_id is some(id) { @story.position_of(id) } else { none }

task guard_unsaved_work {
  run while @standing.is_unsaved

  await router.ask_before_leaving("Leave without saving the story?")
}

pub fn select(id: RowId?) {
  @selected_id = id
  end_step()
}

pub fn end_step() {
  @typing_in = none
  @refused_in = none
}

// Makes a change that can be undone, and saves it. Returns false if another tab got there first.
pub fn change(make_change: fn(edit Story), typed_in: Str? = none) -> ignorable Bool {
  var changed = copy @story
  make_change(edit changed)
  if changed == @story { return true }
  before = Version { story: @story, selected_id: @selected_id }
  if not may_edit(typed_in: typed_in) { return false }
  save(changed)
  if typed_in is none or typed_in != @typing_in { @history.record(before) }
  @typing_in = typed_in
  true
}

// Returns true if another tab's story has taken this one's place.
fn catch_up() -> ignorable Bool {
  now = browser_storage.contents()
  if now == @open.seen { return false }
  browser_storage.read_again()
  if not @open.catch_up(now, browser_storage.found()) { return false }

  // Undo would erase the other tab's work.
  @history.clear()
  end_step()
  true
}

// A tab that was frozen hasn't heard of other tabs' saves, so it looks before each edit.
fn may_edit(typed_in: Str? = none) -> Bool {
  if not catch_up() and @standing != :overtaken { return true }

  // A message for each key would soon cover the page.
  if typed_in is none or typed_in != @refused_in {
    toasts.show("Another tab has changed the story, so that edit wasn't made.", kind: :error)
  }

  if @standing == :overtaken { @refused_in = typed_in }
  false
}

// Every change is saved here, so that even one that replaces the whole story frees no identifier.
fn save(take version: Story) {
  var edited = copy @story
  edited.restore(version)
  writer.keep_prefix_saved()
  written = browser_storage.store(edited)
  @open.take_edit(edited, written)
}

pub fn undo_change() {
  if not @can_undo or not may_edit() { return }
  var version = Version { story: @story, selected_id: @selected_id }
  @history.undo(edit version)
  go_to(version)
}

pub fn redo_change() {
  if not @can_redo or not may_edit() { return }
  var version = Version { story: @story, selected_id: @selected_id }
  @history.redo(edit version)
  go_to(version)
}

fn go_to(version: Version) {
  save(version.story)
  select(version.selected_id)
}
