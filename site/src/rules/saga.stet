// One whole game: nine nights of imagining, and the morning after each.
import ./ashes
import ./gods { Gods, first_trap }
import ./parts { Part, of_kind, slips }
import ./road { Camp, Place, nights }
import ./rulebook { Rules }
import ./shapes { Shape }
import ./traps { Trap }

pub const traps_a_night = 3

// Loki can talk his way out of a cage twice. The third time, he is bound.
pub const captures_to_bind = 3

// A trap that Loki imagined, and the parts of it that failed to burn. Nights count from zero.
pub data Vision { night: Int, trap: Trap, clues: List<Part> }

// What the gods knew at dawn, the trap that they set, and the shape in which Loki met it.
pub type Morning { pub readonly gods: Gods, pub readonly trap: Trap, pub readonly shape: Shape }
  claim @trap.is_made_from(@gods.parts)
  claim every other: Trap {
    if other.is_made_from(@gods.parts) { @gods.score(other) <= @gods.score(@trap) }
  }

  // They choose without knowing which shape he will take.
  claim @trap == @gods.choose()

pub fn Morning.is_capture(self) -> Bool { @trap.catches(@shape, @gods.rules) }

pub fn Morning.is_netted(self) -> Bool { @trap.is_net(@gods.rules) and @is_capture() }

pub type Phase = night | morning

// Loki is `bound` at his third capture, and `netted` at any capture in a net, even the third.
pub type Ending = free | bound | netted

pub type Refusal = not_now | too_late | not_at_hand | already_imagined | net_first | no_way_out

pub type Saga {
  pub readonly rules: Rules,
  pub readonly camps: List<Camp>,
  pub readonly gods: Gods,
  pub readonly visions: List<Vision> = [],
  pub readonly mornings: List<Morning> = [],
  pub readonly phase: Phase = :night,
}
  // It is played to its end under the rules that it began with, by Loki and the gods alike.
  claim every method { @rules == old @rules }
  claim @gods.rules == @rules and every morning in @mornings { morning.gods.rules == @rules }

  // Every trap that Loki imagines leaves one of its own parts behind, and a net leaves all four.
  claim every vision in @visions {
    if vision.trap.is_net(@rules) {
      vision.clues == vision.trap.parts()
    } else {
      vision.clues.size == 1 and vision.trap.parts().has(vision.clues[0])
    }
  }
  claim every vision in @visions { 0 <= vision.night <= @mornings.size }

  // The road has nine camps, and no night begins after the ninth morning or the third capture.
  claim @camps.size == 9 and @camps[8].place == :falls
  claim if @phase == :night {
    @mornings.size < 9 and @mornings.count(morning => morning.is_capture()) < 3
  } else {
    1 <= @mornings.size <= 9 and @mornings.count(morning => morning.is_capture()) <= 3
  }

  // Nothing comes after a capture in a net.
  claim every day, morning in @mornings {
    if morning.is_netted() { day == @mornings.size - 1 and @phase == :morning }
  }

  // A night has at most three traps, all different, and made from the parts at its camp.
  claim every night: Int { @visions.count(vision => vision.night == night) <= 3 }
  claim @visions.all_distinct(vision => (vision.night, vision.trap))
  claim every vision in @visions {
    vision.night < 9 and vision.trap.is_made_from(@camps[vision.night].parts)
  }

  // Once there is any trap at the Falls, there is a net there. So the first of them is a net.
  claim every vision in @visions {
    if @rules == :nets and @camps[vision.night].place == :falls { has_net(@visions, vision.night) }
  }

  // Each morning's disguise suits its place, and slipped one of that night's traps. Loki runs as
  // himself only if three traps revealed no such disguise.
  claim every day, morning in @mornings {
    may_flee(morning.shape, @camps[day].place, @visions, day, @rules)
  }

  // No morning, earlier trap or camp is ever changed, and no trap is added to a night that is over.
  claim every method {
    @camps == old @camps
      and @mornings.starts_with(old @mornings)
      and @visions.starts_with(old @visions)
      and every vision in @visions[old @visions.size..] { vision.night == old @mornings.size }
  }

  // The gods have the parts that they began with and those from the ashes, and no others. They have
  // seen the shapes in which Loki has fled, and no others. That is so now, and was on each morning.
  claim every part: Part {
    @gods.parts.has(part) == was_known(part, @visions, @mornings.size)
  }
  claim every shape: Shape {
    @gods.seen.has(shape) == was_seen(shape, @mornings, @mornings.size)
  }
  claim every day, morning in @mornings {
    every part: Part {
      morning.gods.parts.has(part) == was_known(part, @visions, day)
    }
  }
  claim every day, morning in @mornings {
    every shape: Shape {
      morning.gods.seen.has(shape) == was_seen(shape, @mornings, day)
    }
  }

spec fn was_known(part: Part, visions: [Vision], day: Int) -> Bool {
  first_trap.parts().has(part)
    or any vision in visions { vision.night <= day and vision.clues.has(part) }
}

spec fn has_net(visions: [Vision], day: Int) -> Bool {
  any vision in visions { vision.night == day and vision.trap.is_net(:nets) }
}

spec fn was_seen(shape: Shape, mornings: [Morning], day: Int) -> Bool {
  any earlier, morning in mornings { earlier < day and morning.shape == shape }
}

spec fn is_way_out(shape: Shape, place: Place, visions: [Vision], day: Int, rules: Rules) -> Bool {
  place.ways_out().has(shape) and any vision in visions {
    vision.night == day and not vision.trap.catches(shape, rules)
  }
}

spec fn may_flee(shape: Shape, place: Place, visions: [Vision], day: Int, rules: Rules) -> Bool {
  if shape != :himself { return is_way_out(shape, place, visions, day, rules) }
  visions.count(vision => vision.night == day) == 3
    and every other: Shape { not is_way_out(other, place, visions, day, rules) }
}

proof fn has_imagined(shape: Shape, place: Place, visions: [Vision], day: Int, rules: Rules) {
  require may_flee(shape, place, visions, day, rules)
  claim any vision in visions { vision.night == day }
}

pub fn Saga.new(seed: Int, rules: Rules) -> Saga {
  claim result.rules == rules and result.camps == road.camps(seed) and result.gods == Gods(rules)
  claim result.visions.is_empty() and result.mornings.is_empty() and result.phase == :night

  Saga { rules, camps: road.camps(seed), gods: Gods(rules) }
}

// The night that it is now, or that has just ended.
pub fn Saga.night(self) -> Int {
  if @phase == :night { @mornings.size } else { @mornings.size - 1 }
}

pub fn Saga.camp_on(self, night: Int) -> Camp { @camps[night] }

pub fn Saga.camp(self) -> Camp { @camp_on(@night()) }

pub fn Saga.visions_on(self, night: Int) -> List<Vision> {
  @visions.filter(vision => vision.night == night)
}

pub fn Saga.tonight(self) -> List<Vision> { @visions_on(@night()) }

pub fn Saga.traps_left(self) -> Int { traps_a_night - @tonight().size }

pub fn Saga.captures(self) -> Int { @mornings.count(morning => morning.is_capture()) }

pub fn Saga.ending(self) -> Ending? {
  spec captures = @mornings.count(morning => morning.trap.catches(morning.shape, @rules))
  spec is_netted = any morning in @mornings {
    morning.trap.is_net(@rules) and not slips(morning.shape, morning.trap.weight)
  }

  claim (result == :netted) == is_netted
  claim (result == :bound) == (captures == 3 and not is_netted)
  claim (result == :free) == (captures < 3 and @mornings.size == 9 and not is_netted)

  // Where there are nets, nobody goes free without having imagined one at the Falls.
  claim if result == :free and @rules == :nets {
    any vision in @visions {
      @camps[vision.night].place == :falls and vision.trap.is_net(@rules)
    }
  }

  if @mornings.any(morning => morning.is_netted()) { return :netted }
  if @captures() >= captures_to_bind { return :bound }

  // He can't have fled from the Falls without imagining a trap there.
  prove if @mornings.size >= nights {
    any vision in @visions { vision.night == 8 }
  } by {
    if @mornings.size >= nights {
      has_imagined(@mornings[8].shape, @camps[8].place, @visions, 8, @rules)
    }
  }

  prove if @mornings.size >= nights and @rules == :nets { has_net(@visions, 8) }
  if @mornings.size >= nights { :free } else { none }
}

// Whether Loki has seen this shape slip one of tonight's traps.
pub fn Saga.has_revealed(self, shape: Shape) -> Bool {
  @visions.any(vision => vision.night == @night() and not vision.trap.catches(shape, @rules))
}

// The shapes in which Loki may flee. If the night is spent and has shown him none, he has to run as
// himself.
pub fn Saga.choices(self) -> List<Shape> {
  claim every shape: Shape {
    result.has(shape) == may_flee(shape, @camps[@night()].place, @visions, @night(), @rules)
  }

  revealed = @camp().place.ways_out().filter(shape => @has_revealed(shape))
  if revealed.is_empty() and @traps_left() <= 0 { [:himself] } else { revealed }
}

// Whether Loki is at the Falls, and has yet to imagine the net that has to come first there.
pub fn Saga.needs_net(self) -> Bool {
  @rules == :nets and @camp().place == :falls and @tonight().is_empty()
}

pub fn Saga.objection(self, trap: Trap) -> Refusal? {
  spec day = @mornings.size

  claim (result is none)
    == (@phase == :night
      and trap.is_made_from(@camps[day].parts)
      and @visions.count(vision => vision.night == day) < 3
      and every vision in @visions { vision.night != day or vision.trap != trap }
      and (@rules == :cages
        or @camps[day].place != :falls
        or trap.is_net(@rules)
        or has_net(@visions, day)))

  if @phase != :night { return :not_now }
  if @tonight().any(vision => vision.trap == trap) { return :already_imagined }
  if @traps_left() <= 0 { return :too_late }
  if not trap.is_made_from(@camp().parts) { return :not_at_hand }
  if @needs_net() and not trap.is_net(@rules) { :net_first } else { none }
}

pub fn Saga.imagine(edit self, trap: Trap) {
  spec clues = ashes.clues(trap, old @gods.parts, old @rules)

  claim succeeds == (old @objection(trap) is none)
  claim if fails { identical(self, old self) }
  claim if succeeds {
    @visions == old @visions + [Vision { night: @mornings.size, trap, clues }]
  }

  // The clues become the gods' newest finds.
  claim if succeeds {
    @gods.parts == clues + (old @gods.parts).filter(part => not clues.has(part))
  }

  claim @mornings == old @mornings and @phase == old @phase

  if @objection(trap) is some(refusal) { fail refusal }
  left = ashes.clues(trap, @gods.parts, @rules)
  @visions.push(Vision { night: @mornings.size, trap, clues: left })
  @gods.find(left)
}

pub fn Saga.flee(edit self, shape: Shape) {
  claim succeeds == (old @phase == :night and old @choices().has(shape))
  claim if fails { identical(self, old self) }

  // He never takes a shape that he hasn't just seen slip a trap.
  claim if succeeds and shape != :himself {
    any vision in @visions {
      vision.night == old @mornings.size and not vision.trap.catches(shape, @rules)
    }
  }

  // The gods choose without knowing which shape he will take.
  claim if succeeds { @mornings.last()?.trap == old @gods.choose() }
  claim if succeeds { @mornings.last()?.shape == shape }
  claim if succeeds {
    @mornings.size == old @mornings.size + 1 and @phase == :morning
  }

  claim if succeeds { @mornings.last()?.gods == old @gods }
  claim @visions == old @visions and @gods.parts == old @gods.parts

  if @phase != :night { fail Refusal.not_now }
  if not @choices().has(shape) { fail Refusal.no_way_out }
  @mornings.push(Morning { gods: @gods, trap: @gods.choose(), shape })
  @gods.see(shape)
  @phase = :morning
}

pub fn Saga.make_camp(edit self) {
  claim succeeds == (old @phase == :morning and old @ending() is none)
  claim @phase == if succeeds { :night } else { old @phase }
  claim identical(self, Saga { ..old self, phase: @phase })

  if @phase != :morning or @ending() is not none { fail Refusal.not_now }
  @phase = :night
}

// However the night has gone, Loki can still imagine a trap or flee.
pub proof fn is_never_stuck(saga: Saga) {
  require saga.phase == :night and saga.choices().is_empty()
  claim any trap: Trap { saga.objection(trap) is none }

  parts = saga.camp().parts
  (cords, weights) = (of_kind(parts, :cord), of_kind(parts, :weight))
  (bait, hinge) = (of_kind(parts, :bait)[0], of_kind(parts, :hinge)[0])
  first = Trap { cord: cords[0], weight: weights[0], bait, hinge }
  second = Trap { ..first, cord: cords[1] }
  third = Trap { ..first, weight: weights[1] }
  prove not saga.choices().has(:himself)
  prove saga.tonight().size < 3

  // These three traps differ, so fewer than three visions can't have used them all.
  prove cords.all_distinct(part => part) and weights.all_distinct(part => part)
  net = Trap { ..first, cord: :linen, hinge: :drawstring }
  prove if saga.needs_net() { saga.objection(net) is none }
  prove saga.needs_net()
    or saga.objection(first) is none
    or saga.objection(second) is none
    or saga.objection(third) is none
}

// If the gods set a trap that Loki has imagined, it catches just the shapes that he saw it catch.
pub proof fn works_as_imagined(saga: Saga, vision: Vision, morning: Morning) {
  require saga.mornings.has(morning)
  claim if morning.trap == vision.trap {
    morning.is_capture() == not vision.trap.slipped_by(saga.rules).has(morning.shape)
  }
}
