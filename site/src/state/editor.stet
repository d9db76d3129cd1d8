// The story that this tab shows, and the ways to change it: an edit, Undo or Redo, and another
// tab's save.
import router
import storage
import widgets/toasts
import ../rules/open_story { OpenStory }
import ../rules/story { Story }
import ../sample { sample_story }
import ./browser_storage
import ./history { Version, Way }
import ./selection
import ./typing { StoryField }
import ./writer

var this_tab = OpenStory(browser_storage.contents(), browser_storage.found(), sample_story())

pub live story = @this_tab.story
pub live standing = @this_tab.standing

// Makes a change that can be undone, and saves it. Returns false if another tab got there first.
pub fn change(make_change: fn(edit Story), typed_in: StoryField? = none) -> ignorable Bool {
  var changed = copy @story
  make_change(edit changed)
  if changed == @story { return true }
  before = version_showing()
  if catch_up_or_refuse(typed_in: typed_in) == :refused { return false }
  save(changed)
  if not typing.goes_on(typed_in, :made) { history.record(before) }
  typing.note(typed_in, :made)
  true
}

pub fn retrace(way: Way) {
  if not history.can(way) or catch_up_or_refuse() == :refused { return }
  var version = version_showing()
  history.step(way, edit version)
  save(version.story)
  selection.select(version.selected_id)
}

fn version_showing() -> Version { Version { story: @story, selected_id: selection.id } }

// Every change is saved here, so that even one that replaces the whole story frees no identifier.
fn save(take version: Story) {
  var edited = copy @story
  edited.restore(version)
  writer.keep_prefix_saved()
  written = browser_storage.store(edited)
  @this_tab.take_edit(edited, written)
}

task guard_unsaved_work {
  run while @standing.is_unsaved

  await router.ask_before_leaving("Leave without saving the story?")
}

live other_tabs = storage.watch(browser_storage.story_key, on.outside_change: catch_up())

// Takes in what other tabs have saved. Returns true if another story has taken this one's place.
fn catch_up() -> ignorable Bool {
  now = browser_storage.contents()
  if now == @this_tab.seen { return false }
  browser_storage.read_again()
  if not @this_tab.catch_up(now, browser_storage.found()) { return false }

  // Undo would erase the other tab's work.
  history.clear()
  typing.end_run()
  true
}

type Verdict = allowed | refused

// A tab that was frozen hasn't heard of other tabs' saves, so it catches up before each edit. If
// that replaces the story, or the tab has been overtaken, it tells the writer that the edit is
// refused.
fn catch_up_or_refuse(typed_in: StoryField? = none) -> Verdict {
  was_replaced = catch_up()
  if not was_replaced and @standing != :overtaken { return :allowed }

  if not typing.goes_on(typed_in, :refused) {
    toasts.show("Another tab has changed the story, so that edit wasn't made.", kind: :error)
  }

  // An overtaken tab refuses every key, and a message for each would soon cover the page.
  if @standing == :overtaken { typing.note(typed_in, :refused) }
  :refused
}
