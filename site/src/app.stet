import widgets/dialog
import widgets/shortcuts
import widgets/tabs
import widgets/toasts
import widgets/tooltips
import ./state/commands
import ./state/editor
import ./state/navigation
import ./state/typing
import ./state/writer
import ./views/help { Help }
import ./views/scripts_screen { ScriptsScreen }
import ./views/top_bar { TopBar }
import ./views/workspace { Workspace }

// No handler goes around the function that keeps identifiers used, or the one that sets a prefix.
claim never uses Storage.set except [editor.save, writer.set_prefix]

// Nor does any save the story without first looking at what it would replace.
claim before editor.save(_) { editor.catch_up_or_refuse returned :allowed }

view Page() {
  var listener = shortcuts.Listener()

  <div
    class="app"
    on.focusin={typing.end_run()}
    on.beforeinput={commands.keep_undo_in_its_field(event.handle)}
    on.keydown={
      if @listener.press(event, commands.available) is some(chosen) { commands.run(chosen) }
    }
  >
    <TopBar/>
    <main>
      <tabs.Panel id="screens">
        match navigation.screen {
          :outline => <Workspace/>
          :scripts => <ScriptsScreen/>
        }
      </tabs.Panel>
    </main>
    if commands.overlay == :help { <Help/> }
    if commands.overlay == :search {
      <shortcuts.Palette
        commands={commands.searchable}
        on.run={commands.run(value)}
        on.close={commands.close_overlay()}
      />
    }
    <dialog.ConfirmDialog/>
    <toasts.ToastList/>
    <tooltips.Tooltips/>
  </div>
}
