import widgets/toasts
import widgets/tooltips
import ./views/top_bar { TopBar }
import ./views/workspace { Workspace }

view Page() {
  <div class="app">
    <TopBar/>
    <main><Workspace/></main>
    <toasts.ToastList/>
    <tooltips.Tooltips/>
  </div>
}
