// The town that's being worked on, and every way of changing it.
import widgets/toasts

import ../rules/sample
import ../rules/town { Change }

pub var current = sample.sample_town()

pub fn make(change: Change) {
  @current = @current.after(change) catch refusal {
    toasts.show(refusal.message(), kind: :warning)
    return
  }
}
