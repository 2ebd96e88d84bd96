import widgets/dialog
import widgets/toasts
import widgets/tooltips

import ./rules/tools
import ./state/pen
import ./views/board { Board }
import ./views/toolbar { Toolbar }

view Page() {
  <div class="page light">
    <main class="drawing-room">
      <header class="toolbar"><Toolbar/></header>
      <Board/>
      <p class="hint" role="status">{tools.hint(pen.tool)}</p>
    </main>
    <dialog.ConfirmDialog/>
    <toasts.ToastList/>
    <tooltips.Tooltips/>
  </div>
}
