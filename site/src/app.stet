import widgets/dialog
import widgets/toasts
import widgets/tooltips

import ./views/board { Board }
import ./views/sidebar { Sidebar }
import ./views/toolbar { Toolbar }

view Page() {
  <div class="page light">
    <main class="drawing-room">
      <header class="toolbar"><Toolbar/></header>
      <Board/>
    </main>
    <Sidebar/>
    <dialog.ConfirmDialog/>
    <toasts.ToastList/>
    <tooltips.Tooltips/>
  </div>
}
