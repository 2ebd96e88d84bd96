import widgets/dialog
import widgets/toasts
import widgets/tooltips

import ./state/commands
import ./views/back_matter { BackMatter }
import ./views/board { Board }
import ./views/help { Help }
import ./views/sidebar { Sidebar }
import ./views/toolbar { Toolbar }

view Page() {
  <div class="page light" on.keydown={commands.press(event)}>
    <main class="drawing-room">
      <header class="toolbar"><Toolbar/></header>
      <Board/>
    </main>
    <Sidebar/>
    <BackMatter/>
    if commands.shows_help { <Help/> }
    <dialog.ConfirmDialog/>
    <toasts.ToastList/>
    <tooltips.Tooltips/>
  </div>
}
