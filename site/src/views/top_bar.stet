import icons { Icon }
import uploads
import widgets/dialog
import widgets/menus
import widgets/tabs
import ../sample { sample_story }
import ../state/browser_storage
import ../state/commands
import ../state/editor
import ../state/history
import ../state/navigation { Screen }
import ../state/story_files
import ../state/unreadable
import ../state/writer
import ../wording { storage_warnings }
import ./prefix_dialog { PrefixDialog }
import ./story_fields { StoryInput }

pub view TopBar() {
  <header class="top-bar">
    <span class="logo"><Icon name={icons.git_fork}/></span>
    <h1 class="sr-only">"Branching Dialogue Outline"</h1>
    <StoryInput
      field={:title}
      text={editor.story.title}
      class="title"
      aria-label="Story title"
      placeholder="Untitled story"
    />
    <tabs.Tabs
      id="screens"
      aria-label="Screens"
      items={Screen.all}
      selected={navigation.screen}
      on.select={navigation.go_to(value)}
    >
      view label(screen) { {screen.label} }
    </tabs.Tabs>
    <button
      class="ghost icon"
      aria-label="Undo"
      data-tip="Undo"
      disabled={not history.can(:undo)}
      on.click={editor.retrace(:undo)}
    >
      <Icon name={icons.undo_2}/>
    </button>
    <button
      class="ghost icon"
      aria-label="Redo"
      data-tip="Redo"
      disabled={not history.can(:redo)}
      on.click={editor.retrace(:redo)}
    >
      <Icon name={icons.redo_2}/>
    </button>
    <button
      class="ghost icon"
      aria-label="Find a line"
      data-tip="Find a line"
      on.click={commands.run(:open(:search))}
    >
      <Icon name={icons.search}/>
    </button>
    <button
      class="ghost icon"
      aria-label="How it works"
      data-tip="How it works"
      on.click={commands.run(:open(:help))}
    >
      <Icon name={icons.circle_question_mark}/>
    </button>
    <StoryMenu/>
    for warning in storage_warnings(editor.standing, browser_storage.is_unreadable) {
      <p class="alert {warning.tone}" role="alert">{warning.text}</p>
    }
  </header>
}

view StoryMenu() {
  var is_opening = false
  var is_setting_prefix = false

  fn open(files: List<File>) {
    @is_opening = false
    if files.first() is some(file) { story_files.open_file(file) }
  }

  <menus.Menu class="ghost" aria-label="Story">
    view label() {
      <Icon name={icons.folder}/><span class="wide-only">"Story"</span>
    }
    <menus.MenuItem on.click={story_files.start_new_story()}>"New story"</menus.MenuItem>
    <menus.MenuItem on.click={@is_opening = true}>"Open a file…"</menus.MenuItem>
    <menus.MenuItem on.click={story_files.save_file()}>"Save to a file"</menus.MenuItem>
    <menus.MenuItem on.click={story_files.replace_story(sample_story())}>
      "Load the sample"
    </menus.MenuItem>
    <menus.MenuItem on.click={@is_setting_prefix = true}>
      "Identifier prefix: {writer.prefix}"
    </menus.MenuItem>
    if unreadable.has_text {
      <menus.MenuItem on.click={story_files.save_unreadable_file()}>
        "Download the unreadable story"
      </menus.MenuItem>
    }
  </menus.Menu>
  if @is_setting_prefix { <PrefixDialog on.close={@is_setting_prefix = false}/> }
  if @is_opening {
    <dialog.Dialog aria-label="Open a story" on.close={@is_opening = false}>
      <h2>"Open a story"</h2>
      <uploads.DropZone class="empty" on.files={open(value)}>
        <p>"Drop a story's .json file here."</p>
        <uploads.FileButton accept=".json" multiple={false} on.files={open(value)}>
          "Choose a file"
        </uploads.FileButton>
      </uploads.DropZone>
      <footer><button on.click={@is_opening = false}>"Cancel"</button></footer>
    </dialog.Dialog>
  }
}
