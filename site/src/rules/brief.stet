// The brief's three rules, as a reader could check them from the chapters that the page draws.
// They don't rely on what the gods say that they knew, or on how they score a trap.
import ./chapters { Chapter, chapters }
import ./gods { Gods, first_trap }
import ./parts { Part, slips }
import ./rulebook { Rules }
import ./saga { Morning, Saga, Vision }
import ./shapes { Shape }
import ./traps { Trap }

pub proof fn chapters_keep_the_brief(saga: Saga, night: Int, other: Trap) {
  require 0 <= night < saga.mornings.size

  spec told = chapters(saga)
  spec morning = told[night].morning

  claim could_build(morning.trap, told[night].visions)
  claim if could_build(other, told[night].visions) {
    catch_count(other, told[..night], saga.rules)
      <= catch_count(morning.trap, told[..night], saga.rules)
  }

  claim morning.is_capture() == not morning.trap.slipped_by(saga.rules).has(morning.shape)
  claim if morning.trap.is_net(saga.rules) {
    morning.is_capture() == not slips(morning.shape, morning.trap.weight)
  }

  prove morning == saga.mornings[night]
  prove every part: Part {
    morning.gods.parts.has(part) == could_know(part, told[night].visions)
  } by {
    known_by(part, saga.visions, night)
  }

  prove every shape: Shape {
    morning.gods.seen.has(shape) == was_taken(shape, told[..night])
  } by {
    taken_before(shape, told, saga.mornings, night)
  }

  score_is_catch_count(morning.gods, other, told[..night])
  score_is_catch_count(morning.gods, morning.trap, told[..night])
}

spec fn could_know(part: Part, visions: [Vision]) -> Bool {
  first_trap.parts().has(part) or any vision in visions { vision.clues.has(part) }
}

spec fn could_build(trap: Trap, visions: [Vision]) -> Bool {
  every part in trap.parts() { could_know(part, visions) }
}

spec fn was_taken(shape: Shape, told: [Chapter]) -> Bool {
  any chapter in told { chapter.morning.shape == shape }
}

// How many of the shapes that Loki took in these chapters the trap would catch.
spec fn catch_count(trap: Trap, told: [Chapter], rules: Rules) -> Int {
  Shape.all.count(shape => was_taken(shape, told) and trap.catches(shape, rules))
}

proof fn known_by(part: Part, visions: [Vision], night: Int) {
  claim could_know(part, visions.filter(vision => vision.night <= night))
    == (first_trap.parts().has(part)
      or any vision in visions { vision.night <= night and vision.clues.has(part) })
}

proof fn taken_before(shape: Shape, told: [Chapter], mornings: [Morning], night: Int) {
  require 0 <= night <= told.size and told.size == mornings.size
  require every day, chapter in told { chapter.morning == mornings[day] }
  claim was_taken(shape, told[..night])
    == any day, morning in mornings { day < night and morning.shape == shape }
}

proof fn score_is_catch_count(gods: Gods, trap: Trap, told: [Chapter]) {
  require every shape: Shape { gods.seen.has(shape) == was_taken(shape, told) }
  claim gods.score(trap) == catch_count(trap, told, gods.rules)
}
