// The rules that a saga can be played under. It keeps those that it began with.
import json { Json }
import ./parts { Part }

// Under `cages`, which came first, no trap is a net. Saves have these names in them.
pub type Rules = cages | nets

pub Rules is Json

// Every saga that is begun now has these.
pub const newest_rules = Rules.nets

// Whether these parts make a net, or will once the rest have been chosen.
pub fn Rules.make_net_of(self, parts: [Part]) -> Bool {
  self == :nets and parts.has(:linen) and parts.has(:drawstring)
}

// Whether `part` is one of a net's `parts` that no shape can slip, whatever its flaws are
// elsewhere.
pub fn Rules.holds_in_net(self, part: Part, parts: [Part]) -> Bool {
  @make_net_of(parts) and parts.has(part) and part.kind != :weight
}
