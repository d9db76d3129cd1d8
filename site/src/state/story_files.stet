// Starting, opening and saving whole stories.
import browser
import widgets/dialog
import widgets/toasts
import ../rules/exports { file_name }
import ../rules/ids { RowId, code_of }
import ../rules/story { Story }
import ../rules/story_file { for_file, raises_count_far, story_in_file }
import ../wording { explain_refusal }
import ./editor
import ./navigation
import ./player
import ./unreadable
import ./writer

pub fn save_file() {
  Files.download(File([for_file(editor.story)], file_name(editor.story.title, "json")))
}

// The file is named for a story's title and for what it holds.
pub fn download(contents: Str, title: Str, name: Str, extension: Str) {
  Files.download(File([contents], file_name("{title} {name}", extension)))
}

// Someone may be able to mend it by hand, and open it again.
pub fn save_unreadable_file() {
  text = unreadable.latest_text() else return
  Files.download(File([text], "unreadable-story.json"))
}

pub action open_file(file: File) {
  queue if running

  text = await Files.read_text(file)
  story = story_in_file(text else "", editor.story.next_id) catch refusal {
    toasts.show("{Files.name(file)} {explain_refusal(refusal)} Nothing was changed.", kind: :error)
    return
  }

  replace_story(story)
}

pub action replace_story(other: Story) {
  skip if running

  warning = if raises_count_far(other, editor.story.next_id) { count_warning(other) } else { "" }
  if await may_replace(warning) { begin(story => story = copy other) }
}

pub action start_new_story() {
  skip if running

  if not await may_replace() { return }
  prefix = writer.latest_prefix()
  begin(story => story.start_over(prefix))
}

fn count_warning(other: Story) -> Text {
  next = RowId { prefix: writer.latest_prefix(), number: other.next_id }
  "This file would raise this browser's count of identifiers a long way, and that can't be undone. "
    + "The next identifier would be {code_of(next)}. "
}

fn may_replace(warning: Str = "") -> Bool {
  advice =
    "This browser keeps one story at a time. To keep the one that's open, save it to a file first."
  await dialog.confirm(
    "Replace the open story?",
    detail: warning + advice,
    accept: "Replace",
    is_destructive: not warning.is_empty(),
  )
}

fn begin(make_story: fn(edit Story)) {
  if not editor.change(make_story) { return }
  player.reset()
  navigation.edit_row(editor.story.rows.first_where(row => row.kind.is_spoken)?.id)
}
