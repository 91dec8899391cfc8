// What Loki can tell before he acts. None of it gives away which trap the gods will choose.
import ./gods { Gods, first_trap }
import ./parts { Part }
import ./saga { Saga }
import ./shapes { Shape }
import ./traps { Trap }

// He knows which shapes slip a part once he has imagined it, and he knows the gods' first trap.
pub fn has_tried(saga: Saga, part: Part) -> Bool {
  claim result
    == (first_trap.parts().has(part)
      or any vision in saga.visions { vision.trap.parts().has(part) })

  // So the gods never have a part whose flaws are hidden from him.
  claim if saga.gods.parts.has(part) { result }

  first_trap.parts().has(part) or saga.visions.any(vision => vision.trap.parts().has(part))
}

// The page shows these names to the player.
pub type Outlook = safe | risky | doomed

pub fn outlook(gods: Gods, shape: Shape) -> Outlook {
  // Safe and doomed are about every trap that the gods can build.
  claim (result == :safe) == every trap: Trap {
    if trap.is_made_from(gods.parts) { not trap.catches(shape, gods.rules) }
  }

  claim (result == :doomed) == every trap: Trap {
    if trap.is_made_from(gods.parts) { trap.catches(shape, gods.rules) }
  }

  // So neither is ever belied by the trap that they choose.
  claim if result == :safe { not gods.choose().catches(shape, gods.rules) }
  claim if result == :doomed { gods.choose().catches(shape, gods.rules) }

  traps = gods.buildable()
  if traps.all(trap => trap.catches(shape, gods.rules)) { return :doomed }
  if traps.any(trap => trap.catches(shape, gods.rules)) { :risky } else { :safe }
}

// The gods' choice turns on the order of their finds and on the shapes that they have seen. An
// outlook turns on neither.
pub proof fn outlook_hides_their_choice(gods: Gods, others: Gods, shape: Shape) {
  require gods.rules == others.rules
  require every part: Part { gods.parts.has(part) == others.parts.has(part) }
  claim outlook(gods, shape) == outlook(others, shape)
}

test "a shape is safe only while it slips every part of some kind" {
  var gods = Gods(each(:cages, :nets))
  expect outlook(gods, :hare) == :safe and outlook(gods, :fly) == :doomed
  gods.find([:chain])
  expect outlook(gods, :hare) == :risky and outlook(gods, :fly) == :risky
  expect outlook(gods, :adder) == :safe and outlook(gods, :crone) == :doomed
}
