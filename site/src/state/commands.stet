// The keyboard's shortcuts.
import widgets/shortcuts { Command }

import ../rules/tools { Tool }
import ./desk
import ./finder
import ./lens
import ./pen
import ./renumberer

pub type Order = pick(Tool) | undo | redo | zoom_in | zoom_out | cancel | help

pub const all: List<Command<Order>> = [
  Command { id: :pick(:look), label: "Look", keys: "l" },
  Command { id: :pick(:road), label: "Road", keys: "r" },
  Command { id: :pick(:piece(:house)), label: "House", keys: "h" },
  Command { id: :pick(:piece(:trees)), label: "Trees", keys: "t" },
  Command { id: :pick(:piece(:water)), label: "Water", keys: "w" },
  Command { id: :pick(:eraser), label: "Erase", keys: "e" },
  Command { id: :undo, label: "Undo", keys: "mod+z" },
  Command { id: :redo, label: "Redo", keys: "mod+shift+z" },
  Command { id: :zoom_in, label: "Zoom in", keys: "plus" },
  Command { id: :zoom_out, label: "Zoom out", keys: "-" },
  Command { id: :cancel, label: "Drop a stroke", keys: "escape" },
  Command { id: :help, label: "Help", keys: "?" },
]

pub var shows_help = false
var listener = shortcuts.Listener()

pub fn press(event: KeyEvent) {
  if @listener.press(event, all) is some(order) { run(order) }
}

pub fn run(order: Order) {
  match order {
    :pick(tool) => pen.pick(tool)
    :undo => if pen.is_down { pen.cancel() } else { desk.take_back() }
    :redo => desk.redo()
    :zoom_in => lens.scale_by(1.5)
    :zoom_out => lens.scale_by(1.0 / 1.5)
    :cancel => if pen.is_down {
      pen.cancel()
    } else if renumberer.is_open {
      renumberer.cancel()
    } else {
      finder.close()
    }
    :help => @shows_help = true
  }
}

pub fn close_help() { @shows_help = false }

pub action print() {
  skip if running

  await next_draw()
  Window.print()
}
