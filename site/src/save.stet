// Keeps the game in the browser's storage, or in this tab for as long as the browser won't save it.
// Nothing here asks the player anything. The claims in app.stet say when each write may be called.
import json
import storage
import ./rules/journal { Journal, Move }
import ./rules/progress { Progress, read_save }
import ./rules/rulebook { newest_rules }
import ./rules/salvage { salvaged_tools }

const key = "progress"

// The slot only reads, since one whose own save has failed takes no more saves from other tabs.
live slot = storage.slot(key, Progress {}, from_text: read_save, on.outside_change: take_new_save())

// The game as this tab has played it, if the browser wouldn't save that.
var unsaved: Progress? = none

// The unreadable text that the player has agreed to lose, while the browser can't replace it.
var given_up: Text? = none

// This goes up at every move and new saga, saved or not, and whenever another tab's save is heard
// of.
pub var revision = 0

// The game that this tab shows.
pub live progress = @unsaved else @slot.value

// A saga also stays on screen when its save becomes unreadable.
pub live is_unsaved =
  @progress.journal is not none and (@unsaved is not none or @slot.is_unreadable)

// A newer save wins over unsaved play. One that has only been removed, say to make room, doesn't.
fn take_new_save() {
  @revision += 1
  @given_up = none
  if Storage.get(:local, key) is not none { @unsaved = none }
}

// Takes in any save that the slot hasn't heard of. A frozen tab can miss one.
pub fn catch_up() { @slot.read_again() }

// The saved text, if it can't be read and the player hasn't agreed to lose it. This asks the
// storage, since the slot may have missed another tab's save.
pub fn unreadable_text() -> Text? {
  text = try Storage.get(:local, key)
  if @given_up == text or read_save(text) is not none { none } else { text }
}

pub fn record_move(move: Move) {
  shown = copy @progress.journal
  change_progress(it => it.play(shown, move))
}

// Returns false if `shown` is no longer the saga.
pub fn replace_saga(shown: Journal?, seed: Int) -> Bool {
  change_progress(it => it.begin_saga(shown, seed))
}

pub fn replace_unreadable(text: Str, seed: Int) {
  @given_up = text
  fresh = Progress { journal: Journal { seed, rules: newest_rules }, tools: salvaged_tools(text) }
  change_progress(it => it = fresh)
}

// Makes the change to the newest game, and saves all of that game if the browser will.
fn change_progress<R: Owned>(make_change: fn(edit Progress) -> R) -> R {
  @revision += 1
  stored = Storage.get(:local, key)

  // A save that this tab has missed is newer than what it shows, and mustn't be written over.
  catch_up()
  var changed = copy @progress
  outcome = make_change(edit changed)
  @unsaved = if write(changed, stored) { none } else { changed }

  // The write didn't go through the slot, so it's told now of what is stored: this game, or else a
  // save from another tab that got in just ahead of it.
  catch_up()
  outcome
}

// Returns false unless the browser then has this game.
fn write(game: Progress, replaced: Text?) -> Bool {
  if @slot.is_unreadable {
    if not Storage.set(:local, "{key}.unread", replaced) { return false }
  } else if game == @slot.value {
    return true
  }

  Storage.set_if_unchanged(:local, key, replaced, json.encode(game))
}
