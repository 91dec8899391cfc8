import ./shapes { disguises }

const pen = Trap { cord: :rope, weight: :log, bait: :honey, hinge: :gate }
const net = Trap { cord: :linen, weight: :stones, bait: :herring, hinge: :drawstring }

expect pen.slipped_by() == [:seal, :falcon, :mare, :hare, :adder]
expect net.slipped_by() == [:salmon, :mare, :adder, :crone]

test "the flaw is the first part that a shape gets past" {
  expect pen.flaw(:adder) == :honey
  expect pen.flaw(:mare) == :gate
  expect pen.flaw(:hare) == :rope
  expect pen.flaw(:fly) is none
}

test "a trap takes one part of each kind, in any order" {
  expect assemble([:gate, :honey, :rope, :log]) == pen
  expect assemble([:rope, :chain, :honey, :gate]) is none
  expect assemble([]) is none
}

test "every disguise gets past three parts, so none is the best" {
  for shape in disguises { expect Part.all.count(part => slips(shape, part)) == 3 }
}

expect all_made_from(Part.all).size == 256
expect all_made_from([:rope, :log, :honey]).is_empty()
