import widgets/dialog
import widgets/tabs
import widgets/toasts
import widgets/tooltips
import ./state/navigation
import ./views/recording { Recording }
import ./views/top_bar { TopBar }
import ./views/workspace { Workspace }

view Page() {
  <div class="app">
    <TopBar/>
    <main>
      <tabs.Panel id="screens">
        match navigation.screen {
          :outline => <Workspace/>
          :recording => <Recording/>
        }
      </tabs.Panel>
    </main>
    <dialog.ConfirmDialog/>
    <toasts.ToastList/>
    <tooltips.Tooltips/>
  </div>
}
