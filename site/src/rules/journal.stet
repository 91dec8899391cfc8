// A game as it is saved: the seed of its road, its rules, and the moves that were made. The saga is
// played again from these, so not even a forged journal can hold one that breaks the rules.
import json { Json }
import ./road { camps }
import ./rulebook { Rules }
import ./saga { Saga }
import ./shapes { Shape }
import ./traps { Trap }

pub type Move = imagine(Trap) | flee(Shape) | make_camp

// A journal from before nets names no rules. It stays so, and an older page can still read it.
pub data Journal { seed: Int, rules: Rules? = none, moves: List<Move> = [] }

pub Journal is Json { null_is_none = false }

fn Journal.start(self) -> Saga { Saga(@seed, @rules else :cages) }

// The saga stops short at any move that the rules refuse.
pub fn Journal.saga(self) -> Saga {
  claim never panics  // That's so even for a forged journal.
  claim result == replayed(@start(), @moves).0

  // No move changes the rules, and a journal that names none has no nets.
  claim result.rules == (@rules else :cages)

  // Its camps depend on the seed alone.
  claim result.camps == camps(@seed)

  @replay().0
}

// Whether the rules allow every one of the moves. Only a damaged journal has one that they refuse.
pub fn Journal.plays_to_its_end(self) -> Bool {
  claim never panics
  claim result == (replayed(@start(), @moves).1 == @moves.size)

  @replay().1 == @moves.size
}

// A move that the rules refuse, such as the second half of a double click, changes nothing.
pub fn Journal.record(edit self, move: Move) {
  spec before = replayed((old self).start(), old @moves).0

  claim never panics
  claim @seed == old @seed and @rules == old @rules

  // No move is lost, even from a forged journal.
  claim @moves == old @moves or @moves == old @moves + [move]

  // The save replays to its end, and gives the saga as it was with just this move added.
  claim if (old self).plays_to_its_end() and after(before, move) is some(next) {
    @plays_to_its_end() and replayed(@start(), @moves).0 == next
  } else {
    identical(self, old self)
  }

  (saga, played) = @replay()
  if played < @moves.size { return }
  var next = copy saga
  play(edit next, move) catch _ { return }
  @moves.push(move)
}

fn Journal.replay(self) -> (Saga, Int) {
  claim result == replayed(@start(), @moves)
  claim 0 <= result.1 <= @moves.size

  var saga = @start()
  spec start = saga
  for played, move in @moves {
    invariant replayed(start, @moves[..played]) == (saga, played)

    proof stops_short(start, @moves, played + 1)
    play(edit saga, move) catch _ { return (saga, played) }
  }

  (saga, @moves.size)
}

fn play(edit saga: Saga, move: Move) {
  spec before = old saga

  // The claims about saves call this too, so they rest on its making the move that it is given, and
  // no other.
  claim succeeds == match move {
    :imagine(trap) => before.objection(trap) is none
    :flee(shape) => before.phase == :night and before.choices().has(shape)
    :make_camp => before.phase == :morning and before.ending() is none
  }

  claim if succeeds {
    match move {
      :imagine(trap) => saga.visions.size == before.visions.size + 1
        and saga.visions.last()?.trap == trap
        and saga.mornings == before.mornings
      :flee(shape) => saga.mornings.size == before.mornings.size + 1
        and saga.mornings.last()?.shape == shape
        and saga.visions == before.visions
      :make_camp => saga.visions == before.visions and saga.mornings == before.mornings
    }
  }

  claim if succeeds { (saga.phase == :morning) == (move is :flee(_)) }

  match move {
    :imagine(trap) => saga.imagine(trap)
    :flee(shape) => saga.flee(shape)
    :make_camp => saga.make_camp()
  }
}

// The saga after a move, or none if the rules refuse it.
fn after(take saga: Saga, move: Move) -> Saga? {
  play(edit saga, move) catch _ { return none }
  saga
}

// The saga that these moves lead to, and how many of them were played before one was refused.
spec fn replayed(start: Saga, moves: [Move]) -> (Saga, Int) {
  claim 0 <= result.1 <= moves.size
  claim result.0.rules == start.rules and result.0.camps == start.camps

  last = moves.last() else return (start, 0)
  (saga, played) = replayed(start, moves[..moves.size - 1])
  if played == moves.size - 1 and after(saga, last) is some(next) {
    (next, moves.size)
  } else {
    (saga, played)
  }
}

proof fn stops_short(start: Saga, moves: [Move], size: Int) {
  require 0 <= size <= moves.size
  claim if replayed(start, moves[..size]).1 < size {
    replayed(start, moves) == replayed(start, moves[..size])
  }

  if size < moves.size { stops_short(start, moves[..moves.size - 1], size) }
}
