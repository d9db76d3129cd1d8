import widgets/tooltips
import ./views/top_bar { TopBar }
import ./views/workspace { Workspace }

view Page() {
  <div class="app">
    <TopBar/>
    <main><Workspace/></main>
    <tooltips.Tooltips/>
  </div>
}
