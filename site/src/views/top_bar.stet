import icons { Icon }
import widgets/tabs
import ../state/editor
import ../state/navigation { Screen }

pub view TopBar() {
  <header class="top-bar">
    <span class="logo"><Icon name={icons.git_fork}/></span>
    <h1 class="sr-only">"Branching Dialogue Outline"</h1>
    <input class="title" aria-label="Story title" placeholder="Untitled story" value={editor.story.title}
      on.input={editor.change(story => story.title = copy value, typed_in: "title")}/>
    <tabs.Tabs id="screens" aria-label="Screens" items={Screen.all} selected={navigation.screen} on.select={navigation.go_to(value)}>
      view label(screen) { {screen.label} }
    </tabs.Tabs>
    <button class="ghost icon" aria-label="Undo" data-tip="Undo" disabled={not editor.can_undo} on.click={editor.undo_change()}>
      <Icon name={icons.undo_2}/>
    </button>
    <button class="ghost icon" aria-label="Redo" data-tip="Redo" disabled={not editor.can_redo} on.click={editor.redo_change()}>
      <Icon name={icons.redo_2}/>
    </button>
    if editor.is_unreadable {
      <p class="alert warning" role="alert">"The story saved in this browser couldn't be read, so this is the sample."</p>
    }
  </header>
}
