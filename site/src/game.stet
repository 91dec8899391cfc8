// The game as the screens see it, and the two things that they can do: make a move, or start over.
import ./questions { may_erase, may_erase_unreadable }
import ./rules/journal { Move }
import ./rules/road { roads }
import ./rules/saga { Saga }
import ./save

// This is none until the first fire is lit.
pub live saga: Saga? = save.progress.journal?.saga()

pub live road_seed: Int? = save.progress.journal?.seed

pub live collected = save.progress.collected()

pub fn play(move: Move) {
  if save.unreadable_text() is none { save.record_move(move) } else { offer_fresh_start() }
}

action offer_fresh_start() {
  skip if running

  _ = await take_new_road()
}

// How a start-over ended. It's overtaken if another tab changed the save first, and has then erased
// nothing. If it was a saga that changed, the page still turns to the fire, to show what is there.
pub table Outcome         | is_overtaken: Bool | turns_to_fire: Bool {
  begun                   | false              | true
  declined                | false              | false
  saga_changed            | true               | true
  unreadable_save_changed | true               | false
}

pub fn take_new_road() -> Outcome { await start_over(Random.below(roads)) }

pub fn retrace_road() -> Outcome {
  await start_over(@road_seed else panic("there is no road before the first fire"))
}

// Begins a saga on this road, after asking about whatever that would erase. Each question ends with
// the `postscript`.
pub fn start_over(seed: Int, postscript: Str = "") -> Outcome {
  if save.unreadable_text() is some(text) { return await start_afresh(text, seed, postscript) }

  // This is read before the question, since the answer is about this saga and no other.
  shown = copy save.progress.journal
  if shown is some(journal) and not await may_erase(journal, postscript) { return :declined }

  // Another tab may have saved while the question was open.
  if save.unreadable_text() is some(text) { return await start_afresh(text, seed, postscript) }
  if save.replace_saga(shown, seed) { :begun } else { :saga_changed }
}

// A yes is about this text, so it does nothing if another tab has saved since.
fn start_afresh(text: Str, seed: Int, postscript: Str) -> Outcome {
  if not await may_erase_unreadable(text, postscript) { return :declined }
  if save.unreadable_text() != text { return :unreadable_save_changed }
  save.replace_unreadable(text, seed)
  :begun
}
