// The game in progress, which the browser keeps between visits.
import json
import storage
import ./questions { may_erase, may_erase_unreadable }
import ./rules/journal { Journal, Move }
import ./rules/links { road_numbered }
import ./rules/progress { Progress, read_save }
import ./rules/road { roads }
import ./rules/rulebook { newest_rules }
import ./rules/saga { Saga }
import ./rules/salvage { salvaged_tools }

const save_key = "progress"

pub type LinkFault = no_road | overtaken(road: Int)

// Why the link that opened the page wasn't followed, if no tab has played since.
pub var link_fault: LinkFault? = none

// The slot only reads, since one whose own save has failed takes no more saves from other tabs.
live saved =
  storage.slot(save_key, Progress {}, from_text: read_save, on.outside_change: catch_up())

// The game as this tab has played it, if the browser wouldn't save that.
var unsaved: Progress? = none

// The unreadable text that the player has agreed to lose, while the browser can't replace it.
var given_up: Text? = none

// A newer save wins over unsaved play. One that has only been removed, say to make room, doesn't.
fn catch_up() {
  @link_fault = none
  @given_up = none
  if Storage.get(:local, save_key) is not none { @unsaved = none }
}

live progress = @unsaved else @saved.value

// A saga also stays on screen when its save becomes unreadable.
pub live is_unsaved =
  @progress.journal is not none and (@unsaved is not none or @saved.is_unreadable)

// This is none until the first fire is lit.
pub live saga: Saga? = @progress.journal?.saga()

pub live road_seed: Int? = @progress.journal?.seed

pub live collected = @progress.collected()

// What a start-over was asked for by.
type Cause = button | link

// These two return false if the player says no, or if the unreadable save in question has changed.
pub fn take_new_road() -> Bool { await start_over(Random.below(roads), :button) }

pub fn retrace_road() -> Bool {
  await start_over(@road_seed else panic("there is no road before the first fire"), :button)
}

// So does this, and also if what the link gave isn't a road's number.
pub fn take_linked_road(given: Str) -> Bool {
  if road_numbered(given) is some(seed) { return await start_over(seed, :link) }
  @link_fault = :no_road
  false
}

fn start_over(seed: Int, cause: Cause) -> Bool {
  if unreadable_save() is some(text) { return await start_afresh(text, seed, cause) }

  // This is read before the question, since the answer is about this saga and no other.
  shown = copy @progress.journal
  if shown is some(journal) and not await may_erase(journal, offer(seed, cause)) { return false }

  // Another tab may have saved while the question was open.
  if unreadable_save() is some(text) { return await start_afresh(text, seed, cause) }
  if not replace_saga(shown, seed) { report_overtaken(seed, cause) }
  true
}

// A yes is about this text, so it does nothing if another tab has saved since.
fn start_afresh(text: Str, seed: Int, cause: Cause) -> Bool {
  if not await may_erase_unreadable(text, offer(seed, cause)) { return false }
  if unreadable_save() != text {
    report_overtaken(seed, cause)
    return false
  }

  replace_unreadable(text, seed)
  true
}

fn report_overtaken(seed: Int, cause: Cause) {
  if cause != :link { return }

  // The other tab's save would take the notice away, if it were heard of later.
  @saved.read_again()
  @link_fault = :overtaken(seed)
}

// The saved text, if it can't be read and the player hasn't agreed to lose it. This asks the
// storage, since the slot may have missed another tab's save.
fn unreadable_save() -> Text? {
  text = try Storage.get(:local, save_key)
  if @given_up == text or read_save(text) is not none { none } else { text }
}

// What a question adds at its end, since a link gives no other sign of what a yes would bring.
fn offer(seed: Int, cause: Cause) -> Text {
  if cause == :link { " The link that you opened leads to Road {seed}." } else { "" }
}

// Returns false if `shown` is no longer the saga.
fn replace_saga(shown: Journal?, seed: Int) -> Bool {
  @link_fault = none
  change_progress(it => it.begin_saga(shown, seed))
}

fn replace_unreadable(text: Str, seed: Int) {
  @link_fault = none
  @given_up = text
  fresh = Progress { journal: Journal { seed, rules: newest_rules }, tools: salvaged_tools(text) }
  change_progress(it => it = fresh)
}

pub fn play(move: Move) {
  if unreadable_save() is none { save_move(move) } else { offer_fresh_start() }
}

fn save_move(move: Move) {
  @link_fault = none
  shown = copy @progress.journal
  change_progress(it => it.play(shown, move))
}

// Makes the change to the newest game, and saves all of that game if the browser will.
fn change_progress<R: Owned>(make_change: fn(edit Progress) -> R) -> R {
  stored = Storage.get(:local, save_key)
  @saved.read_again()
  var changed = copy @progress
  outcome = make_change(edit changed)
  @unsaved = if save(changed, stored) { none } else { changed }
  @saved.read_again()
  outcome
}

// Returns false unless the browser then has this game.
fn save(game: Progress, replaced: Text?) -> Bool {
  if @saved.is_unreadable {
    if not Storage.set(:local, "{save_key}.unread", replaced) { return false }
  } else if game == @saved.value {
    return true
  }

  Storage.set_if_unchanged(:local, save_key, replaced, json.encode(game))
}

action offer_fresh_start() {
  skip if running

  _ = await take_new_road()
}
