import icons { Icon }
import widgets/tooltips
import ./state/editor
import ./views/outline { Outline }

view Page() {
  <div class="app">
    <header class="top-bar">
      <span class="logo"><Icon name={icons.git_fork}/></span>
      <h1>{editor.story.title}</h1>
    </header>
    <main><Outline/></main>
    <tooltips.Tooltips/>
  </div>
}
