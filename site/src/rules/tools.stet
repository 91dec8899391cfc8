// The everyday tools that come out of the gods' traps.
import json { Json }
import ./parts { Part }
import ./traps { Trap }

// Each cord makes a tool with each hinge. Each weight and each bait has a tool of its own.
pub table Tool | label: Str    | recipe: List<Part> {
  basket       | "basket"      | [:rope, :gate]
  swing        | "swing"       | [:rope, :bough]
  tongs        | "tongs"       | [:rope, :jaws]
  lasso        | "lasso"       | [:rope, :drawstring]
  cradle       | "cradle"      | [:chain, :gate]
  scales       | "scales"      | [:chain, :bough]
  padlock      | "padlock"     | [:chain, :jaws]
  key_ring     | "key ring"    | [:chain, :drawstring]
  sieve        | "sieve"       | [:horsehair, :gate]
  fiddle       | "fiddle"      | [:horsehair, :bough]
  shears       | "shears"      | [:horsehair, :jaws]
  purse        | "purse"       | [:horsehair, :drawstring]
  loom         | "loom"        | [:linen, :gate]
  umbrella     | "umbrella"    | [:linen, :bough]
  clothes_peg  | "clothes peg" | [:linen, :jaws]
  net          | "net"         | [:linen, :drawstring]
  rolling_pin  | "rolling pin" | [:log]
  bell         | "bell"        | [:pot]
  quern        | "quern"       | [:stones]
  anchor       | "anchor"      | [:anvil]
  candle       | "candle"      | [:honey]
  comb         | "comb"        | [:herring]
  fork         | "fork"        | [:apple]
  mirror       | "mirror"      | [:gold]
}

pub Tool is Json

pub fn Tool.comes_from(self, trap: Trap) -> Bool {
  claim result == every part in @recipe { trap.parts().has(part) }

  @recipe.all(part => trap.parts().has(part))
}

// A trap gives the world the first of its tools that the world doesn't have yet.
fn invention(trap: Trap, earlier: [Tool?]) -> Tool? {
  claim if result is some(tool) { tool.comes_from(trap) and not earlier.has(result) }
  claim if result is none {
    every tool: Tool {
      if tool.comes_from(trap) { earlier.has(some(tool)) }
    }
  }

  Tool.all.first_where(tool => tool.comes_from(trap) and not earlier.has(some(tool)))
}

// What is invented as each of these traps is built in turn.
pub fn inventions(traps: [Trap]) -> List<Tool?> {
  claim result.size == traps.size
  claim every day, made in result {
    if made is some(tool) { tool.comes_from(traps[day]) and not result[..day].has(made) }
  }

  claim every day, made in result {
    every tool: Tool {
      if made is none and tool.comes_from(traps[day]) { result[..day].has(some(tool)) }
    }
  }

  var tools = List<Tool?>()
  for trap in traps { tools.push(invention(trap, tools)) }
  tools
}

test "a trap that is built again and again yields three tools, and then no more" {
  trap = Trap { cord: :linen, weight: :stones, bait: :herring, hinge: :drawstring }
  expect inventions([trap, trap, trap, trap]) == [some(:net), some(:quern), some(:comb), none]
}

test "any first trap yields a tool" (trap: Trap) { expect inventions([trap])[0] is not none }
