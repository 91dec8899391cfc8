// The game in progress, which the browser keeps between visits.
import json
import storage
import ./questions { may_erase, may_erase_unreadable }
import ./rules/journal { Journal, Move }
import ./rules/progress { Progress, read_save }
import ./rules/road { roads }
import ./rules/rulebook { newest_rules }
import ./rules/saga { Saga }
import ./rules/salvage { salvaged_tools }

const save_key = "progress"

// This goes up at every move and start-over, saved or not, and whenever another tab's save is heard
// of.
pub var revision = 0

// The slot only reads, since one whose own save has failed takes no more saves from other tabs.
live saved =
  storage.slot(save_key, Progress {}, from_text: read_save, on.outside_change: take_newer_save())

// The game as this tab has played it, if the browser wouldn't save that.
var unsaved: Progress? = none

// The unreadable text that the player has agreed to lose, while the browser can't replace it.
var given_up: Text? = none

// A newer save wins over unsaved play. One that has only been removed, say to make room, doesn't.
fn take_newer_save() {
  @revision += 1
  @given_up = none
  if Storage.get(:local, save_key) is not none { @unsaved = none }
}

// Takes in any save that this tab hasn't heard of, as happens while it's frozen.
pub fn catch_up() { @saved.read_again() }

live progress = @unsaved else @saved.value

// A saga also stays on screen when its save becomes unreadable.
pub live is_unsaved =
  @progress.journal is not none and (@unsaved is not none or @saved.is_unreadable)

// This is none until the first fire is lit.
pub live saga: Saga? = @progress.journal?.saga()

pub live road_seed: Int? = @progress.journal?.seed

pub live collected = @progress.collected()

// How a start-over ended. It's overtaken if another tab changed the save first, and has then erased
// nothing. If that save was a saga's, the page still turns to the fire, to show what is there now.
pub table Outcome         | is_overtaken: Bool | turns_to_fire: Bool {
  begun                   | false              | true
  declined                | false              | false
  saga_changed            | true               | true
  unreadable_save_changed | true               | false
}

pub fn take_new_road() -> Outcome { await start_over(Random.below(roads)) }

pub fn retrace_road() -> Outcome {
  await start_over(@road_seed else panic("there is no road before the first fire"))
}

// Begins a saga on this road, after asking about whatever that would erase.
pub fn start_over(seed: Int, postscript: Str = "") -> Outcome {
  if unreadable_save() is some(text) { return await start_afresh(text, seed, postscript) }

  // This is read before the question, since the answer is about this saga and no other.
  shown = copy @progress.journal
  if shown is some(journal) and not await may_erase(journal, postscript) { return :declined }

  // Another tab may have saved while the question was open.
  if unreadable_save() is some(text) { return await start_afresh(text, seed, postscript) }
  if replace_saga(shown, seed) { :begun } else { :saga_changed }
}

// A yes is about this text, so it does nothing if another tab has saved since.
fn start_afresh(text: Str, seed: Int, postscript: Str) -> Outcome {
  if not await may_erase_unreadable(text, postscript) { return :declined }
  if unreadable_save() != text { return :unreadable_save_changed }
  replace_unreadable(text, seed)
  :begun
}

// The saved text, if it can't be read and the player hasn't agreed to lose it. This asks the
// storage, since the slot may have missed another tab's save.
fn unreadable_save() -> Text? {
  text = try Storage.get(:local, save_key)
  if @given_up == text or read_save(text) is not none { none } else { text }
}

// Returns false if `shown` is no longer the saga.
fn replace_saga(shown: Journal?, seed: Int) -> Bool {
  change_progress(it => it.begin_saga(shown, seed))
}

fn replace_unreadable(text: Str, seed: Int) {
  @given_up = text
  fresh = Progress { journal: Journal { seed, rules: newest_rules }, tools: salvaged_tools(text) }
  change_progress(it => it = fresh)
}

pub fn play(move: Move) {
  if unreadable_save() is none { save_move(move) } else { offer_fresh_start() }
}

fn save_move(move: Move) {
  shown = copy @progress.journal
  change_progress(it => it.play(shown, move))
}

// Makes the change to the newest game, and saves all of that game if the browser will.
fn change_progress<R: Owned>(make_change: fn(edit Progress) -> R) -> R {
  @revision += 1
  stored = Storage.get(:local, save_key)
  @saved.read_again()
  var changed = copy @progress
  outcome = make_change(edit changed)
  @unsaved = if save(changed, stored) { none } else { changed }
  @saved.read_again()
  outcome
}

// Returns false unless the browser then has this game.
fn save(game: Progress, replaced: Text?) -> Bool {
  if @saved.is_unreadable {
    if not Storage.set(:local, "{save_key}.unread", replaced) { return false }
  } else if game == @saved.value {
    return true
  }

  Storage.set_if_unchanged(:local, save_key, replaced, json.encode(game))
}

action offer_fresh_start() {
  skip if running

  _ = await take_new_road()
}
