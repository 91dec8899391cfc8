// The nine places where Loki hides, and what he finds at each.
import random
import ./gods { first_trap }
import ./parts { Kind, Part, of_kind, slips }
import ./rulebook { Rules }
import ./shapes { Shape }
import ./traps { Trap, all_made_from }

pub const nights = 9

// A new game's seed is less than this.
pub const roads = 1_000_000

const parts_of_each_kind = 2

pub table Place | label: Str {
  house         | "the House of Four Doors"
  ironwood      | "Ironwood"
  skerry        | "the Seal Skerry"
  peaks         | "the Giants’ Pass"
  forge         | "the Dwarves’ Forge"
  shore         | "Ægir’s Shore"
  marsh         | "Frigg’s Fen"
  tree          | "the World Tree"
  falls         | "Franang’s Falls"
}

// The shapes that suit the country. No other is of any use there.
pub table Place.ways_out(self) -> List<Shape> {
  :house    => [:falcon, :fly, :mare, :hare]
  :ironwood => [:falcon, :hare, :adder, :crone]
  :skerry   => [:salmon, :seal, :falcon, :fly]
  :peaks    => [:falcon, :mare, :hare, :crone]
  :forge    => [:fly, :mare, :adder, :crone]
  :shore    => [:salmon, :seal, :mare, :crone]
  :marsh    => [:salmon, :seal, :fly, :adder]
  :tree     => [:fly, :mare, :hare, :adder]
  :falls    => [:salmon, :seal, :adder, :crone]
}

// Every place has four different ways out, and all of them are disguises.
claim every place: Place {
  place.ways_out().size == 4
    and place.ways_out().all_distinct(shape => shape)
    and not place.ways_out().has(:himself)
}

// Whether the gods drag the river with this trap, rather than set it and wait.
pub fn Place.is_dragged_with(self, trap: Trap, rules: Rules) -> Bool {
  self == :falls and trap.is_net(rules)
}

// The parts that always lie about there. Chance supplies the rest.
table Place.staples(self) -> List<Part> {
  :house    => first_trap.parts()
  :ironwood => [:bough]
  :skerry   => [:herring]
  :peaks    => [:horsehair]
  :forge    => [:anvil, :jaws]
  :shore    => [:gold]
  :marsh    => [:pot]
  :tree     => [:apple]
  :falls    => [:linen, :stones, :drawstring]
}

pub type Camp { pub readonly place: Place, pub readonly parts: List<Part> }
  // There are two different parts of each kind, and the place's staples are among them.
  claim every kind: Kind { of_kind(@parts, kind).size == 2 }
  claim @parts.all_distinct(part => part)
  claim every part in @place.staples() { @parts.has(part) }

  // Of any two ways out, one at least slips a part that is at hand.
  claim every shape in @place.ways_out() {
    every other in @place.ways_out() {
      shape == other or any part in @parts { slips(shape, part) or slips(other, part) }
    }
  }

// Every road runs from the house to the falls. The seed orders the places in between.
pub fn camps(seed: Int) -> List<Camp> {
  claim result.size == nights
  claim result[0].place == :house and result[nights - 1].place == :falls
  claim every place: Place {
    any camp in result { camp.place == place }
  }

  var rng = random.new(seed)
  var places = copy Place.all
  rng.shuffle(edit places[1..nights - 1])
  prove every place: Place { places.has(place) }
  road = places.map(place => pitch_camp(place, edit rng))
  prove every night, place in places { road[night].place == place }
  road
}

// The parts are dealt again until they can reveal all but one of the ways out.
fn pitch_camp(place: Place, edit rng: random.Rng) -> Camp {
  claim result.place == place

  loop {
    parts = Kind.all.flat_map(kind => deal(kind, place, edit rng))
    hopeless = place.ways_out().count(shape => not parts.any(part => slips(shape, part)))
    if hopeless <= 1 { return Camp { place, parts } }
  }
}

fn deal(kind: Kind, place: Place, edit rng: random.Rng) -> List<Part> {
  claim result.size == 2 and result[0] != result[1]
  claim result[0].kind == kind and result[1].kind == kind
  claim every part in place.staples() {
    if part.kind == kind { result.has(part) }
  }

  sure = of_kind(place.staples(), kind)
  others = of_kind(Part.all, kind).filter(part => not sure.has(part))
  prove sure.all_distinct(part => part)
  prove others.all_distinct(part => part)
  sure + rng.sample(others, parts_of_each_kind - sure.size)
}

test "a road visits every place once, from the house to the falls" (seed: Int) {
  places = camps(seed).map(camp => camp.place)
  expect places.size == nights and Place.all.all(place => places.has(place))
  expect places.first() == :house and places.last() == :falls
}

test "each camp has its staples, and two different parts of each kind" (seed: Int) {
  for camp in camps(seed) {
    expect camp.place.staples().all(part => camp.parts.has(part))
    for kind in Kind.all { expect Set.of(of_kind(camp.parts, kind)).size == 2 }
  }
}

test "the traps at a camp reveal all but one of its ways out" (seed: Int) {
  rules = each(Rules.cages, :nets)
  for camp in camps(seed) {
    revealed = all_made_from(camp.parts).flat_map(trap => trap.slipped_by(rules))
    expect camp.place.ways_out().count(shape => revealed.has(shape)) >= 3
  }
}

expect camps(1) != camps(2)
