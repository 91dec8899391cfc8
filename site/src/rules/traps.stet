// A trap, and what it catches. `Trap.catches` is the only judge of that, for Loki and the gods
// alike.
import json { Json }
import ./parts { Part, slips }
import ./rulebook { Rules }
import ./shapes { Shape }

pub data Trap { cord: Part, weight: Part, bait: Part, hinge: Part }
  where cord.kind == :cord
    and weight.kind == :weight
    and bait.kind == :bait
    and hinge.kind == :hinge

pub Trap is Json

pub fn assemble(parts: [Part]) -> Trap? {
  claim if result is some(trap) { trap.is_made_from(parts) }
  claim (result is none) == every trap: Trap { not trap.is_made_from(parts) }

  cord = try parts.first_where(part => part.kind == :cord)
  weight = try parts.first_where(part => part.kind == :weight)
  bait = try parts.first_where(part => part.kind == :bait)
  hinge = try parts.first_where(part => part.kind == :hinge)
  Trap { cord, weight, bait, hinge }
}

pub fn Trap.parts(self) -> List<Part> { [@cord, @weight, @bait, @hinge] }

pub fn Trap.is_made_from(self, parts: [Part]) -> Bool {
  claim result == every part in @parts() { parts.has(part) }

  parts.has(@cord) and parts.has(@weight) and parts.has(@bait) and parts.has(@hinge)
}

pub fn Trap.is_net(self, rules: Rules) -> Bool {
  claim result == rules.make_net_of(@parts())

  rules == :nets and @cord == :linen and @hinge == :drawstring
}

// A cage is only as good as its weakest part, but a net is as good as its weight.
pub fn Trap.catches(self, shape: Shape, rules: Rules) -> Bool {
  claim if @is_net(rules) {
    result == not slips(shape, @weight)
  } else {
    result == every part in @parts() { not slips(shape, part) }
  }

  if @is_net(rules) { return not slips(shape, @weight) }
  not (slips(shape, @cord) or slips(shape, @weight) or slips(shape, @bait) or slips(shape, @hinge))
}

pub fn Trap.slipped_by(self, rules: Rules) -> List<Shape> {
  claim every shape: Shape { result.has(shape) == not @catches(shape, rules) }

  Shape.all.filter(shape => not @catches(shape, rules))
}

// The part that gives way first. A shape meets the bait, then the hinge, the cord and the weight.
pub fn Trap.flaw(self, shape: Shape, rules: Rules) -> Part? {
  claim (result is none) == @catches(shape, rules)
  claim if result is some(part) { @parts().has(part) and slips(shape, part) }

  // Nothing but its weight is ever blamed for an escape from a net.
  claim if @is_net(rules) and result is some(part) { part == @weight }

  if @is_net(rules) {
    return if slips(shape, @weight) { @weight } else { none }
  }

  [@bait, @hinge, @cord, @weight].first_where(part => slips(shape, part))
}

// A shape gets out by just those parts that it slips and that don't hold in a net.
claim every trap: Trap {
  every rules: Rules {
    every shape: Shape {
      trap.catches(shape, rules) == every part in trap.parts() {
        rules.holds_in_net(part, trap.parts()) or not slips(shape, part)
      }
    }
  }
}

// Every trap can be slipped by some shape, though never by Loki as himself.
claim every trap: Trap {
  every rules: Rules {
    any shape: Shape { not trap.catches(shape, rules) }
  }
}

claim every trap: Trap {
  every rules: Rules { trap.catches(:himself, rules) }
}

// There are four parts of each kind, so the traps can be numbered in base four.
fn numbered(number: u8) -> Trap {
  Trap {
    cord: Part.all[number % 4],
    weight: Part.all[4 + number / 4 % 4],
    bait: Part.all[8 + number / 16 % 4],
    hinge: Part.all[12 + number / 64],
  }
}

fn all_traps() -> List<Trap> {
  claim every trap: Trap { result.has(trap) }

  traps = List.filled_by(256, number => numbered(u8(number)))
  prove every trap: Trap { traps.has(trap) } by {
    number = Int(trap.cord)
      + 4 * (Int(trap.weight) - 4)
      + 16 * (Int(trap.bait) - 8)
      + 64 * (Int(trap.hinge) - 12)
    prove traps[number] == trap
  }

  traps
}

pub fn all_made_from(parts: [Part]) -> List<Trap> {
  claim every trap: Trap { result.has(trap) == trap.is_made_from(parts) }

  all_traps().filter(trap => trap.is_made_from(parts))
}
