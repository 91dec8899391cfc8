// The game in progress, which the browser keeps between visits.
import json { Json }
import storage
import ./rules/journal { Journal, Move }
import ./rules/saga { Saga }

const roads = 1_000_000

data Progress { journal: Journal? = none }

Progress is Json

live progress = storage.slot("progress", Progress {})

// This is none until the first fire is lit.
pub live saga: Saga? = @progress.value.journal?.saga()

pub fn take_new_road() {
  seed = Random.below(roads)
  @progress.change(it => it.journal = Journal { seed })
}

pub fn play(move: Move) {
  @progress.change(it => if edit it.journal is some(journal) { journal.record(move) })
}
