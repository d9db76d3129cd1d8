// Starting, opening and saving whole stories.
import browser
import widgets/dialog
import widgets/toasts
import ../rules/draft { ending, line, rows_of, scene }
import ../rules/exports { file_name }
import ../rules/story { Story }
import ../rules/story_file { for_file, leaves_ids_to_spare, read_story }
import ./editor
import ./navigation
import ./player

pub fn blank_story() -> Story {
  Story.of("", [], rows_of([scene("Opening", [line("", ""), ending()])]))
    else panic("it's well nested")
}

pub fn save_file() {
  Files.download(File([for_file(editor.story)], file_name(editor.story.title, "json")))
}

// Someone may be able to mend it by hand, and open it again.
pub fn save_unreadable_file() {
  text = editor.unreadable_text() else return
  Files.download(File([text], "unreadable-story.json"))
}

pub action open_file(file: File) {
  queue if running

  text = await Files.read_text(file)
  if read_story(text else "") is some(story) and leaves_ids_to_spare(story, editor.story) {
    replace_story(story)
  } else {
    toasts.show(
      "{Files.name(file)} isn't a story that this page can open. Nothing was changed.",
      kind: :error,
    )
  }
}

pub action replace_story(other: Story) {
  skip if running

  detail =
    "This browser keeps one story at a time. To keep the one that's open, save it to a file first."
  if not await dialog.confirm("Replace the open story?", detail: detail, accept: "Replace") {
    return
  }

  if not editor.change(story => story = copy other) { return }
  player.start_over()
  navigation.edit_row(other.rows.first_where(row => row.kind.is_spoken)?.id)
}
