import ./shapes { disguises }

const pen = Trap { cord: :rope, weight: :log, bait: :honey, hinge: :gate }
const net = Trap { cord: :linen, weight: :stones, bait: :herring, hinge: :drawstring }

expect pen.slipped_by(each(:cages, :nets)) == [:seal, :falcon, :mare, :hare, :adder]
expect net.slipped_by(:cages) == [:salmon, :mare, :adder, :crone]
expect net.slipped_by(:nets) == [:salmon, :adder]

test "the salmon leaps the string of a cage, but gets out of a net only by its stones" {
  expect net.flaw(:salmon, :cages) == :drawstring and net.flaw(:salmon, :nets) == :stones
  expect Trap { ..net, weight: :anvil }.flaw(:salmon, :nets) is none
}

test "the flaw is the first part that a shape gets past" (rules: Rules) {
  expect pen.flaw(:adder, rules) == :honey
  expect pen.flaw(:mare, rules) == :gate
  expect pen.flaw(:hare, rules) == :rope
  expect pen.flaw(:fly, rules) is none
}

test "a trap takes one part of each kind, in any order" {
  expect assemble([:gate, :honey, :rope, :log]) == pen
  expect assemble([:rope, :chain, :honey, :gate]) is none
  expect assemble([]) is none
}

test "every disguise gets past three parts, so none is the best" {
  for shape in disguises { expect Part.all.count(part => slips(shape, part)) == 3 }
}

expect all_made_from(Part.all).size == 256
expect all_made_from([:rope, :log, :honey]).is_empty()
