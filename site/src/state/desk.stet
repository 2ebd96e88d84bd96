// The town that's being worked on, and every way of changing it.
import storage
import extra/undo { History }
import widgets/dialog
import widgets/toasts

import ../rules/crier
import ../rules/grid { Tile }
import ../rules/sample
import ../rules/saves
import ../rules/town { Change, Move, SavedTown, Town }

const undo_steps = 200

var history = History<Town>.new(max_steps: undo_steps)

live blank_town = Town("New Town")
live sample_town = sample.sample_town()

// The sample as it was saved before houses had old addresses.
live old_sample = SavedTown { ..@sample_town.saved(), given_up: Map() }.restored()

live saved = storage.slot(
  "town",
  @sample_town.saved(),
  from_text: saves.from_text,
  on.outside_change: forget_history(),
)

pub live current = @saved.value.restored()
pub live is_sample = @current == @sample_town or @current == @old_sample
pub live can_undo = @history.can_undo()
pub live can_redo = @history.can_redo()

task warn_of_a_lost_town {
  run while @saved.is_unreadable

  toasts.show("The saved town couldn't be read, so this is the sample.", kind: :error)
}

// The town that a change would make, while the person is being asked about it.
pub var proposal: Town? = none

// What the latest stroke or change of numbers did.
pub var news: Text? = none

pub action make(change: Change) {
  skip if running

  base = copy @current
  changed = base.after(change) catch refusal {
    toasts.show(refusal.message(), kind: :warning)
    return
  }

  moves = base.moves_to(changed)
  if not moves.is_empty() {
    @proposal = changed
    is_agreed = await agrees_to(moves)
    @proposal = none
    if not is_agreed { return }
    if @current != base {
      toasts.show("Another tab has changed the town, so draw that again.", kind: :warning)
      return
    }
  }

  announce(changed)
}

// Makes a change, and says under the map what it did.
pub fn announce(changed: Town) {
  base = copy @current
  adopt(changed)
  @news = crier.news(base, @current)
}

pub fn forget_news() { @news = none }

// Joining or erasing roads can cost a home its address. That's never settled without asking.
fn agrees_to(moves: List<Move>) -> Bool {
  examples = moves.first_items(3).map(move => "{move.was.text()} would become {move.now.text()}")
  ending = if moves.size > 3 { ", and so on." } else { "." }
  await dialog.confirm(
    "Renumber {moves.size.with_noun("home", "homes")}?",
    detail: "Not every home can keep its address. {examples.join(", ")}{ending}",
    accept: "Renumber",
  )
}

pub fn name_town(typed: Str) { adopt(@current.named(typed)) }
pub fn name_street(id: Int, typed: Str) { adopt(@current.with_street_named(id, typed)) }
pub fn release_name(id: Int) { adopt(@current.with_street_released(id)) }

pub fn change_number(plot: Tile, typed: Str) { announce(@current.with_house_numbered(plot, typed)) }

pub fn start_blank() { replace_with(@blank_town) }
pub fn open_sample() { replace_with(@sample_town) }

// Undo doesn't outlast a reload, so this asks before it puts someone's own work away.
action replace_with(other: Town) {
  skip if running

  if @current != @blank_town and not @is_sample {
    is_sure = await dialog.confirm(
      "Replace {@current.name}?",
      detail: "Undo will bring it back, but only until you make {undo_steps} more changes, draw in another tab or leave this page.",
      accept: "Replace",
      is_destructive: true,
    )
    if not is_sure { return }
  }

  adopt(other)
}

fn adopt(changed: Town) {
  if changed == @current { return }

  // A town that's saved past the limit would be lost at the next reload.
  if not saves.is_within_limit(changed.saved()) {
    toasts.show("This town has run out of numbers, so that change can't be made.", kind: :warning)
    return
  }

  @history.record(@current)
  save(changed)
}

pub fn take_back() {
  var restored = copy @current
  if @history.undo(edit restored) { save(restored) }
}

pub fn redo() {
  var restored = copy @current
  if @history.redo(edit restored) { save(restored) }
}

fn save(changed: Town) {
  @saved.set(changed.saved())
  forget_news()
}

// Once another tab has changed the town, an Undo here would erase that tab's work.
fn forget_history() {
  @history.clear()
  forget_news()
}
