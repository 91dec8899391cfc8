// A game as it is saved: the seed of its road, and the moves that were made. The saga is played
// again from these, so not even a forged journal can hold one that breaks the rules.
import json { Json }
import ./saga { Saga }
import ./shapes { Shape }
import ./traps { Trap }

pub type Move = imagine(Trap) | flee(Shape) | make_camp

pub data Journal { seed: Int, moves: List<Move> = [] }

pub Journal is Json

// The saga stops short at any move that the rules refuse.
pub fn Journal.saga(self) -> Saga { @replay().0 }

// A move that the rules refuse, such as the second half of a double click, changes nothing.
pub fn Journal.record(edit self, move: Move) {
  (saga, played) = @replay()
  var next = copy saga
  play(edit next, move) catch _ { return }
  @moves.truncate(played)
  @moves.push(move)
}

fn Journal.replay(self) -> (Saga, Int) {
  var saga = Saga(@seed)
  for played, move in @moves {
    play(edit saga, move) catch _ { return (saga, played) }
  }

  (saga, @moves.size)
}

fn play(edit saga: Saga, move: Move) {
  match move {
    :imagine(trap) => saga.imagine(trap)
    :flee(shape) => saga.flee(shape)
    :make_camp => saga.make_camp()
  }
}
