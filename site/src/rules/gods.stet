// What the gods know, and how they choose a trap.
import ./parts { Part }
import ./rulebook { Rules }
import ./shapes { Shape }
import ./traps { Trap, all_made_from }

// The only trap that anyone had thought of before Loki ran.
pub const first_trap = Trap { cord: :rope, weight: :log, bait: :honey, hinge: :gate }

// `parts` has the newest find first, and `seen` has the shapes in which they have seen Loki flee.
pub type Gods {
  pub readonly rules: Rules,
  pub readonly parts: List<Part>,
  pub readonly seen: List<Shape>,
}
  claim first_trap.is_made_from(@parts)
  claim @parts.all_distinct(part => part) and @seen.all_distinct(shape => shape)
  claim every method { @rules == old @rules }

pub fn Gods.new(rules: Rules) -> Gods {
  claim result.rules == rules and result.parts == first_trap.parts() and result.seen.is_empty()

  Gods { rules, parts: first_trap.parts(), seen: [] }
}

// A part that they knew already becomes their newest find again.
pub fn Gods.find(edit self, found: [Part]) {
  proved require found.all_distinct(part => part)
  claim every part: Part {
    @parts.has(part) == (found.has(part) or old @parts.has(part))
  }

  claim @parts.starts_with(found) and @seen == old @seen

  // Their other parts keep their order.
  claim @parts[found.size..] == (old @parts).filter(part => not found.has(part))

  @parts = found + @parts.filter(part => not found.has(part))
}

pub fn Gods.see(edit self, taken: Shape) {
  claim every shape: Shape { @seen.has(shape) == (shape == taken or old @seen.has(shape)) }
  claim @parts == old @parts

  if not @seen.has(taken) { @seen.push(taken) }
}

// How many of the shapes that they have seen the trap would catch. Each shape counts once.
pub fn Gods.score(self, trap: Trap) -> Int {
  Shape.all.count(shape => @seen.has(shape) and trap.catches(shape, @rules))
}

pub fn Gods.buildable(self) -> List<Trap> { all_made_from(@parts) }

pub fn Gods.can_build_net(self) -> Bool {
  claim result == any trap: Trap { trap.is_made_from(@parts) and trap.is_net(@rules) }

  // They have always had a weight and a bait.
  spec net = Trap { ..first_trap, cord: :linen, hinge: :drawstring }
  prove if @rules.make_net_of(@parts) { net.is_made_from(@parts) and net.is_net(@rules) }
  @rules.make_net_of(@parts)
}

// Of the traps that score best, they choose the one with the newest cord, then the newest weight,
// bait and hinge.
pub fn Gods.choose(self) -> Trap {
  claim result.is_made_from(@parts)
  claim every other: Trap {
    if other.is_made_from(@parts) { @score(other) <= @score(result) }
  }

  // In a tie, they have the newer part at the first place where the two traps differ.
  claim every other: Trap {
    if other.is_made_from(@parts) and @score(other) == @score(result) {
      not @has_newer_parts(other, result)
    }
  }

  var best = first_trap
  for trap in @buildable() {
    if @prefer(trap, best) { best = trap }
  }

  best
}

spec fn Gods.has_newer_parts(self, trap: Trap, other: Trap) -> Bool {
  if trap.cord != other.cord { return @is_newer(trap.cord, other.cord) }
  if trap.weight != other.weight { return @is_newer(trap.weight, other.weight) }
  if trap.bait != other.bait { return @is_newer(trap.bait, other.bait) }
  @is_newer(trap.hinge, other.hinge)
}

spec fn Gods.is_newer(self, part: Part, other: Part) -> Bool {
  (@parts.find(part) else @parts.size) < (@parts.find(other) else @parts.size)
}

fn Gods.prefer(self, trap: Trap, other: Trap) -> Bool {
  claim if trap.is_made_from(@parts)
      and other.is_made_from(@parts)
      and @score(trap) == @score(other) {
    result == @has_newer_parts(trap, other)
  }

  claim if result { @score(trap) >= @score(other) } else { @score(trap) <= @score(other) }

  if @score(trap) != @score(other) { return @score(trap) > @score(other) }
  @ages(trap) < @ages(other)
}

// How long ago each of the trap's parts was found.
fn Gods.ages(self, trap: Trap) -> List<Int> { trap.parts().filter_map(part => @parts.find(part)) }
