import icons { Icon }
import widgets/tooltips
import ./state/editor
import ./views/workspace { Workspace }

view Page() {
  <div class="app">
    <header class="top-bar">
      <span class="logo"><Icon name={icons.git_fork}/></span>
      <h1>{editor.story.title}</h1>
    </header>
    <main><Workspace/></main>
    <tooltips.Tooltips/>
  </div>
}
