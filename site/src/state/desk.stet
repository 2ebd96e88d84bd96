// The town that's being worked on, and every way of changing it.
import storage
import extra/undo { History }
import widgets/dialog
import widgets/toasts

import ../rules/ground { Ground }
import ../rules/sample
import ../rules/town { Change, Town }

var history = History<Town>.new(max_steps: 200)

// If another tab changes the town, an Undo here would erase that tab's work.
live saved = storage.slot("town", sample.sample_town(), on.outside_change: @history.clear())

pub live current = @saved.value
pub live can_undo = @history.can_undo()
pub live can_redo = @history.can_redo()

pub fn make(change: Change) {
  changed = @current.after(change) catch refusal {
    toasts.show(refusal.message(), kind: :warning)
    return
  }

  adopt(changed)
}

pub fn start_blank() { replace_with(Town("New Town")) }
pub fn open_sample() { replace_with(sample.sample_town()) }

// Undo doesn't outlast a reload, so this asks before it puts someone's own work away.
action replace_with(other: Town) {
  skip if running

  if @current.land != Ground {} and @current != sample.sample_town() {
    is_sure = await dialog.confirm(
      "Replace {@current.name}?",
      detail: "Undo will bring it back, but only until you leave this page.",
      accept: "Replace",
      is_destructive: true,
    )
    if not is_sure { return }
  }

  adopt(other)
}

fn adopt(changed: Town) {
  if changed == @current { return }
  @history.record(@current)
  @saved.set(changed)
}

pub fn take_back() {
  var restored = copy @current
  if @history.undo(edit restored) { @saved.set(restored) }
}

pub fn redo() {
  var restored = copy @current
  if @history.redo(edit restored) { @saved.set(restored) }
}
