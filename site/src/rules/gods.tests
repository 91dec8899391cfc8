import ./parts { of_kind, slips }

fn gods_with(finds: [Part], seen: [Shape], rules: Rules = :cages) -> Gods {
  var gods = Gods(rules)
  for part in finds { gods.find([part]) }
  for shape in seen { gods.see(shape) }
  gods
}

expect Gods(each(:cages, :nets)).choose() == first_trap

test "with nothing to go on, they use their newest finds" {
  gods = gods_with([:chain, :linen, :apple], [])
  expect gods.choose() == Trap { cord: :linen, weight: :log, bait: :apple, hinge: :gate }
}

test "finding a part again makes it their newest" {
  gods = gods_with([:chain, :rope], [])
  expect gods.parts == [:rope, :chain, :log, :honey, :gate]
  expect gods.choose() == first_trap
}

test "parts that are found together are each the newest of their kind" {
  var gods = gods_with([:linen, :chain, :apple], [])
  gods.find([:linen, :pot, :honey, :drawstring])
  expect gods.parts == [:linen, :pot, :honey, :drawstring, :apple, :chain, :rope, :log, :gate]
}

test "they pass over a newer part that a shape they have seen would slip" {
  expect gods_with([:linen, :chain], [:fly]).choose().cord == :linen
}

test "two shapes outweigh one, however often they have seen the one" {
  // The hare slips the rope, and the salmon and the fly slip the chain.
  gods = gods_with([:chain], [:hare, :hare, :hare, :salmon, :fly])
  expect gods.choose().cord == :rope
}

test "they don't mend a flaw if the shape would get out anyway" {
  // The mare slips the log, but also the only hinge that they have.
  expect gods_with([:anvil, :log], [:mare]).choose().weight == :log
}

test "they build a net if it catches the most, but it gets no favor in a tie" {
  finds: List<Part> = [:linen, :drawstring, :bough]
  expect gods_with(finds, [:salmon, :hare], :nets).choose().is_net(:nets)
  expect gods_with(finds, [:salmon], :nets).choose().hinge == :bough
}

// This tries the traps newest first, and keeps one only if it beats all that came before.
fn plain_choice(gods: Gods) -> List<Part> {
  var best = List<Part>(), most = -1
  for cord in of_kind(gods.parts, :cord) {
    for weight in of_kind(gods.parts, :weight) {
      for bait in of_kind(gods.parts, :bait) {
        for hinge in of_kind(gods.parts, :hinge) {
          parts: List<Part> = [cord, weight, bait, hinge]
          is_net = gods.rules == :nets and cord == :linen and hinge == :drawstring
          flaws: List<Part> = if is_net { [weight] } else { parts }
          caught = gods.seen.count(shape => not flaws.any(part => slips(shape, part)))
          if caught > most { (best, most) = (parts, caught) }
        }
      }
    }
  }

  best
}

test "their choice matches a plain search" (finds: List<Part>, seen: List<Shape>) {
  gods = gods_with(finds, seen, each(:cages, :nets))
  expect gods.choose().parts() == plain_choice(gods)
}
