// Looks for a way to run a road with no capture. Only the tests and slow/every_road.stet use this.
import random
import ./saga { Saga }
import ./traps { all_made_from }

const tries_a_road = 10_000
const tries_a_night = 8

// What was done on the first nights can doom the last, so starting again at random is far quicker
// than backing up a move at a time. True means that a run was played. False only means that none
// was found.
pub fn has_clean_run(start: Saga) -> Bool {
  var rng = random.new(0)
  for _ in 0..tries_a_road {
    var saga = copy start
    while clean_morning(saga, edit rng) is some(morning) {
      if morning.ending() == :free { return morning.captures() == 0 }
      saga = morning
      saga.make_camp()
    }
  }

  false
}

fn clean_morning(dusk: Saga, edit rng: random.Rng) -> Saga? {
  at_hand = all_made_from(dusk.camp().parts)
  for _ in 0..tries_a_night {
    var saga = copy dusk
    while saga.traps_left() > 0 {
      allowed = at_hand.filter(trap => saga.objection(trap) is none)
      saga.imagine(allowed[rng.below(allowed.size)])
      waiting = saga.gods.choose()
      escapes = saga.choices().filter(shape => not waiting.catches(shape, saga.rules))
      if escapes.is_empty() { continue }
      saga.flee(escapes[rng.below(escapes.size)])
      return saga
    }
  }

  none
}
