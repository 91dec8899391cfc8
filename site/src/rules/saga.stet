// One whole game: nine nights of imagining, and the morning after each.
import ./ashes
import ./gods { Gods, first_trap }
import ./parts { Part }
import ./road { Camp, nights }
import ./shapes { Shape }
import ./traps { Trap }

pub const traps_a_night = 3

// Loki can talk his way out of a trap twice. The third time, he is bound.
pub const captures_to_bind = 3

// A trap that Loki imagined, and the part of it that failed to burn. Nights count from zero.
pub data Vision { night: Int, trap: Trap, clue: Part }

// What the gods knew at dawn, the trap that they set, and the shape in which Loki met it.
pub type Morning { pub readonly gods: Gods, pub readonly trap: Trap, pub readonly shape: Shape }
  claim @trap.is_made_from(@gods.parts)
  claim every other: Trap {
    if other.is_made_from(@gods.parts) { @gods.score(other) <= @gods.score(@trap) }
  }

pub fn Morning.is_capture(self) -> Bool { @trap.catches(@shape) }

pub type Phase = night | morning
pub type Ending = free | bound
pub type Refusal = not_now | too_late | not_at_hand | already_imagined | no_way_out

pub type Saga {
  camps: List<Camp>,
  pub readonly gods: Gods,
  pub readonly visions: List<Vision> = [],
  pub readonly mornings: List<Morning> = [],
  pub readonly phase: Phase = :night,
}
  // Every trap that Loki imagines leaves one of its own parts behind.
  claim every vision in @visions { vision.trap.parts().has(vision.clue) }
  claim every vision in @visions { vision.night <= @mornings.size }

  // The gods have the parts that they began with and those from the ashes, and no others. They have
  // seen the shapes in which Loki has fled, and no others. That is so now, and was on each morning.
  claim every part: Part {
    @gods.parts.has(part) == was_known(part, @visions, @mornings.size)
  }
  claim every shape: Shape {
    @gods.seen.has(shape) == was_seen(shape, @mornings, @mornings.size)
  }
  claim every day, morning in @mornings {
    every part: Part {
      morning.gods.parts.has(part) == was_known(part, @visions, day)
    }
  }
  claim every day, morning in @mornings {
    every shape: Shape {
      morning.gods.seen.has(shape) == was_seen(shape, @mornings, day)
    }
  }

spec fn was_known(part: Part, visions: [Vision], day: Int) -> Bool {
  first_trap.parts().has(part)
    or any vision in visions { vision.night <= day and vision.clue == part }
}

spec fn was_seen(shape: Shape, mornings: [Morning], day: Int) -> Bool {
  any earlier, morning in mornings { earlier < day and morning.shape == shape }
}

pub fn Saga.new(seed: Int) -> Saga { Saga { camps: road.camps(seed), gods: Gods() } }

// The night that it is now, or that has just ended.
pub fn Saga.night(self) -> Int {
  if @phase == :night { @mornings.size } else { @mornings.size - 1 }
}

pub fn Saga.camp_on(self, night: Int) -> Camp { @camps[night] }

pub fn Saga.camp(self) -> Camp { @camp_on(@night()) }

pub fn Saga.visions_on(self, night: Int) -> List<Vision> {
  @visions.filter(vision => vision.night == night)
}

pub fn Saga.tonight(self) -> List<Vision> { @visions_on(@night()) }

pub fn Saga.traps_left(self) -> Int { traps_a_night - @tonight().size }

pub fn Saga.captures(self) -> Int { @mornings.count(morning => morning.is_capture()) }

pub fn Saga.ending(self) -> Ending? {
  if @captures() >= captures_to_bind { return :bound }
  if @mornings.size >= nights { :free } else { none }
}

// Whether Loki has seen this shape slip one of tonight's traps.
pub fn Saga.has_revealed(self, shape: Shape) -> Bool {
  @visions.any(vision => vision.night == @night() and not vision.trap.catches(shape))
}

// The shapes in which Loki may flee. If the night is spent and has shown him none, he has to run as
// himself.
pub fn Saga.choices(self) -> List<Shape> {
  revealed = @camp().place.ways_out().filter(shape => @has_revealed(shape))
  if revealed.is_empty() and @traps_left() <= 0 { [:himself] } else { revealed }
}

pub fn Saga.objection(self, trap: Trap) -> Refusal? {
  if @phase != :night { return :not_now }
  if @tonight().any(vision => vision.trap == trap) { return :already_imagined }
  if @traps_left() <= 0 { return :too_late }
  if trap.is_made_from(@camp().parts) { none } else { :not_at_hand }
}

pub fn Saga.imagine(edit self, trap: Trap) {
  spec clue = ashes.clue(trap, old @gods.parts)

  claim succeeds == (old @objection(trap) is none)
  claim if fails { identical(self, old self) }
  claim if succeeds {
    @visions == old @visions + [Vision { night: @mornings.size, trap, clue }]
  }

  claim @mornings == old @mornings

  if @objection(trap) is some(refusal) { fail refusal }
  left = ashes.clue(trap, @gods.parts)
  @visions.push(Vision { night: @mornings.size, trap, clue: left })
  @gods.find(left)
}

pub fn Saga.flee(edit self, shape: Shape) {
  claim succeeds == (old @phase == :night and old @choices().has(shape))
  claim if fails { identical(self, old self) }

  // He never takes a shape that he hasn't just seen slip a trap.
  claim if succeeds and shape != :himself {
    any vision in @visions {
      vision.night == old @mornings.size and not vision.trap.catches(shape)
    }
  }

  // The gods choose without knowing which shape he will take.
  claim if succeeds { @mornings.last()?.trap == old @gods.choose() }
  claim if succeeds { @mornings.last()?.shape == shape }

  if @phase != :night { fail Refusal.not_now }
  if not @choices().has(shape) { fail Refusal.no_way_out }
  @mornings.push(Morning { gods: @gods, trap: @gods.choose(), shape })
  @gods.see(shape)
  @phase = :morning
}

pub fn Saga.make_camp(edit self) {
  claim succeeds == (old @phase == :morning and old @ending() is none)

  if @phase != :morning or @ending() is not none { fail Refusal.not_now }
  @phase = :night
}

// If the gods set a trap that Loki has imagined, it catches just the shapes that he saw it catch.
pub proof fn works_as_imagined(vision: Vision, morning: Morning) {
  claim if morning.trap == vision.trap {
    morning.is_capture() == not vision.trap.slipped_by().has(morning.shape)
  }
}
