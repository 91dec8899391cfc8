// What is left of a trap once Loki has thrown it on the fire.
import ./parts { Part }
import ./rulebook { Rules }
import ./traps { Trap }

// From the quickest to burn to the slowest. A saved game holds only its moves, so a change to this
// order would change the clues, the gods' traps and the captures of every saga in progress.
const burning_order: List<Part> = [
  :linen, :horsehair, :drawstring, :honey, :rope, :gate, :herring, :bough, :apple, :log, :pot,
  :gold, :stones, :chain, :jaws, :anvil,
]

claim every part: Part { burning_order.has(part) }

claim every later in 1..burning_order.size {
  burning_order[later - 1].minutes_to_burn < burning_order[later].minutes_to_burn
}

// A net keeps its pattern in the ash, which gives all of it away. A cage leaves one part.
pub fn clues(trap: Trap, known: [Part], rules: Rules) -> List<Part> {
  claim if trap.is_net(rules) { result == trap.parts() } else { result == [clue(trap, known)] }
  claim result.all_distinct(part => part)

  if trap.is_net(rules) { trap.parts() } else { [clue(trap, known)] }
}

// Loki burns what is still secret, and the slowest of those parts outlasts the night. If the trap
// holds no secrets, its slowest part is left all the same.
pub fn clue(trap: Trap, known: [Part]) -> Part {
  claim trap.parts().has(result)

  // Every trap brings the gods a part nearer to building it, unless they can already.
  claim trap.is_made_from(known) or not known.has(result)
  claim every part in trap.parts() {
    if known.has(part) == known.has(result) { part.minutes_to_burn <= result.minutes_to_burn }
  }

  first = lasts_longer(trap.cord, trap.weight, known)
  second = lasts_longer(trap.bait, trap.hinge, known)
  lasts_longer(first, second, known)
}

fn lasts_longer(a: Part, b: Part, known: [Part]) -> Part {
  if known.has(a) != known.has(b) {
    return if known.has(a) { b } else { a }
  }

  if a.minutes_to_burn > b.minutes_to_burn { a } else { b }
}

const snare = Trap { cord: :linen, weight: :anvil, bait: :apple, hinge: :drawstring }

expect clue(snare, []) == :anvil
expect clue(snare, [:anvil]) == :apple
expect clue(snare, [:anvil, :apple, :drawstring]) == :linen
expect clue(snare, snare.parts()) == :anvil
expect clues(snare, [:anvil], :cages) == [:apple]
expect clues(snare, [:anvil], :nets) == [:linen, :anvil, :apple, :drawstring]
