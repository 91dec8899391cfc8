// The game in progress, which the browser keeps between visits.
import json { Json }
import storage
import widgets/dialog
import ./rules/chapters { chapters }
import ./rules/journal { Journal, Move }
import ./rules/links { road_numbered }
import ./rules/road { roads }
import ./rules/rulebook { newest_rules }
import ./rules/saga { Saga }
import ./rules/salvage { salvaged_tools }
import ./rules/tools { Tool }

// `tools` has what was invented in earlier sagas.
data Progress { journal: Journal? = none, tools: List<Tool> = [] }

Progress is Json

fn Progress.collected(self) -> List<Tool> {
  claim every tool: Tool {
    result.has(tool) == (@tools.has(tool) or @has_invented(tool))
  }

  journal = @journal else return @tools
  invented = chapters(journal.saga()).filter_map(chapter => chapter.invention)
  @tools + invented.filter(tool => not @tools.has(tool))
}

spec fn Progress.has_invented(self, tool: Tool) -> Bool {
  journal = @journal else return false
  any chapter in chapters(journal.saga()) { chapter.invention == tool }
}

// Another tab may have saved since the player made up their mind. So each change is told which
// journal was `shown` then, and is for that one alone.
fn Progress.start_over(edit self, shown: Journal?, seed: Int) -> Bool {
  claim result == (old @journal == shown)
  claim if old @journal != shown { identical(self, old self) }

  // No tool is lost with the old saga, and none is gained. The new one has nets.
  claim if old @journal == shown {
    @tools == (old self).collected() and @journal == Journal { seed, rules: :nets, moves: [] }
  }

  if @journal != shown { return false }
  @tools = @collected()
  @journal = Journal { seed, rules: newest_rules }
  true
}

fn Progress.play(edit self, shown: Journal?, move: Move) {
  claim if old @journal != shown { identical(self, old self) }
  claim if old @journal == shown and shown is not none { Journal.record(move: move) called }
  claim @tools == old @tools
  claim @journal?.rules == (old @journal)?.rules

  if @journal != shown { return }
  if edit @journal is some(journal) { journal.record(move) }
}

// To skip a field that isn't known, or a move that is refused, would be to lose it without a word.
fn read_save(text: Str) -> Progress? {
  // No move of a save that is read is left out of its saga.
  claim if result?.journal is some(journal) { journal.plays_to_its_end() }

  found = json.decode_strict<Progress>(text) catch _ { return none }
  if found.journal is some(journal) and not journal.plays_to_its_end() { none } else { found }
}

const save_key = "progress"

pub type LinkFault = no_road | overtaken(road: Int)

// Why the link that opened the page wasn't followed, if no tab has played since.
pub var link_fault: LinkFault? = none

// The slot only reads, since one whose own save has failed takes no more saves from other tabs.
live saved =
  storage.slot(save_key, Progress {}, from_text: read_save, on.outside_change: catch_up())

// The game as this tab has played it, if the browser wouldn't save that.
var unsaved: Progress? = none

// The unreadable text that the player has agreed to lose, while the browser can't replace it.
var given_up: Text? = none

// A newer save wins over unsaved play. One that has only been removed, say to make room, doesn't.
fn catch_up() {
  @link_fault = none
  @given_up = none
  if Storage.get(:local, save_key) is not none { @unsaved = none }
}

live progress = @unsaved else @saved.value

// A saga also stays on screen when its save becomes unreadable.
pub live is_unsaved =
  @progress.journal is not none and (@unsaved is not none or @saved.is_unreadable)

// This is none until the first fire is lit.
pub live saga: Saga? = @progress.journal?.saga()

pub live road_seed: Int? = @progress.journal?.seed

pub live collected = @progress.collected()

// What a start-over was asked for by.
type Cause = button | link

// These two return false if the player says no, or if the unreadable save in question has changed.
pub fn take_new_road() -> Bool { await start_over(Random.below(roads), :button) }

pub fn retrace_road() -> Bool {
  await start_over(@road_seed else panic("there is no road before the first fire"), :button)
}

// So does this, and also if what the link gave isn't a road's number.
pub fn take_linked_road(given: Str) -> Bool {
  if road_numbered(given) is some(seed) { return await start_over(seed, :link) }
  @link_fault = :no_road
  false
}

fn start_over(seed: Int, cause: Cause) -> Bool {
  if unreadable_save() is some(text) { return await start_afresh(text, seed, cause) }

  // This is read before the question, since the answer is about this saga and no other.
  shown = copy @progress.journal
  if shown is some(journal) and not await may_erase(journal, offer(seed, cause)) { return false }

  // Another tab may have saved while the question was open.
  if unreadable_save() is some(text) { return await start_afresh(text, seed, cause) }
  if not replace_saga(shown, seed) { report_overtaken(seed, cause) }
  true
}

// A yes is about this text, so it does nothing if another tab has saved since.
fn start_afresh(text: Str, seed: Int, cause: Cause) -> Bool {
  if not await may_erase_unreadable(text, offer(seed, cause)) { return false }
  if unreadable_save() != text {
    report_overtaken(seed, cause)
    return false
  }

  replace_unreadable(text, seed)
  true
}

fn report_overtaken(seed: Int, cause: Cause) {
  if cause != :link { return }

  // The other tab's save would take the notice away, if it were heard of later.
  @saved.read_again()
  @link_fault = :overtaken(seed)
}

// The saved text, if it can't be read and the player hasn't agreed to lose it. This asks the
// storage, since the slot may have missed another tab's save.
fn unreadable_save() -> Text? {
  text = try Storage.get(:local, save_key)
  if @given_up == text or read_save(text) is not none { none } else { text }
}

// What a question adds at its end, since a link gives no other sign of what a yes would bring.
fn offer(seed: Int, cause: Cause) -> Text {
  if cause == :link { " The link that you opened leads to Road {seed}." } else { "" }
}

fn may_erase(journal: Journal, offered: Str) -> Bool {
  if journal.moves.is_empty() { return true }
  is_over = journal.saga().ending() is not none
  await dialog.confirm(
    if is_over { "Erase this saga?" } else { "Give up this saga?" },
    detail: "Its chapters will be lost, but you keep the tools.{offered}",
    accept: if is_over { "Erase it" } else { "Give it up" },
    is_destructive: true,
  )
}

fn may_erase_unreadable(text: Str, offered: Str) -> Bool {
  kept = salvaged_tools(text).size
  outcome: Text = if kept == 0 {
    "its saga and its tools will be lost"
  } else {
    "its saga will be lost, but {kept.with_noun("tool", "tools")} will be kept"
  }

  await dialog.confirm(
    "Your saved game can’t be read",
    detail: "It is damaged, or comes from a newer version of this page. If you start afresh, {outcome}.{offered}",
    accept: "Start afresh",
    is_destructive: true,
  )
}

// Returns false if `shown` is no longer the saga.
fn replace_saga(shown: Journal?, seed: Int) -> Bool {
  @link_fault = none
  change_progress(it => it.start_over(shown, seed))
}

fn replace_unreadable(text: Str, seed: Int) {
  @link_fault = none
  @given_up = text
  fresh = Progress { journal: Journal { seed, rules: newest_rules }, tools: salvaged_tools(text) }
  change_progress(it => it = fresh)
}

pub fn play(move: Move) {
  if unreadable_save() is none { save_move(move) } else { offer_fresh_start() }
}

fn save_move(move: Move) {
  @link_fault = none
  shown = copy @progress.journal
  change_progress(it => it.play(shown, move))
}

// Makes the change to the newest game, and saves all of that game if the browser will.
fn change_progress<R: Owned>(make_change: fn(edit Progress) -> R) -> R {
  stored = Storage.get(:local, save_key)
  @saved.read_again()
  var changed = copy @progress
  outcome = make_change(edit changed)
  @unsaved = if save(changed, stored) { none } else { changed }
  @saved.read_again()
  outcome
}

// Returns false unless the browser then has this game.
fn save(game: Progress, replaced: Text?) -> Bool {
  if @saved.is_unreadable {
    if not Storage.set(:local, "{save_key}.unread", replaced) { return false }
  } else if game == @saved.value {
    return true
  }

  Storage.set_if_unchanged(:local, save_key, replaced, json.encode(game))
}

action offer_fresh_start() {
  skip if running

  _ = await take_new_road()
}
