// The nine places where Loki hides, and what he finds at each.
import random
import ./gods { first_trap }
import ./parts { Kind, Part, of_kind, slips }
import ./shapes { Shape }

pub const nights = 9

const parts_of_each_kind = 2

pub table Place | label: Str {
  house         | "the House of Four Doors"
  ironwood      | "Ironwood"
  skerry        | "the Seal Skerry"
  peaks         | "the Giants’ Pass"
  forge         | "the Dwarves’ Forge"
  shore         | "Ægir’s Shore"
  marsh         | "Frigg’s Fen"
  tree          | "the World Tree"
  falls         | "Franang’s Falls"
}

// The shapes that suit the country. No other is of any use there.
pub table Place.ways_out(self) -> List<Shape> {
  :house    => [:falcon, :fly, :mare, :hare]
  :ironwood => [:falcon, :hare, :adder, :crone]
  :skerry   => [:salmon, :seal, :falcon, :fly]
  :peaks    => [:falcon, :mare, :hare, :crone]
  :forge    => [:fly, :mare, :adder, :crone]
  :shore    => [:salmon, :seal, :mare, :crone]
  :marsh    => [:salmon, :seal, :fly, :adder]
  :tree     => [:fly, :mare, :hare, :adder]
  :falls    => [:salmon, :seal, :adder, :crone]
}

// The parts that always lie about there. Chance supplies the rest.
table Place.staples(self) -> List<Part> {
  :house    => first_trap.parts()
  :ironwood => [:bough]
  :skerry   => [:herring]
  :peaks    => [:horsehair]
  :forge    => [:anvil, :jaws]
  :shore    => [:gold]
  :marsh    => [:pot]
  :tree     => [:apple]
  :falls    => [:linen, :stones, :drawstring]
}

pub data Camp { place: Place, parts: List<Part> }

// Every road runs from the house to the falls. The seed orders the places in between.
pub fn camps(seed: Int) -> List<Camp> {
  var rng = random.new(seed)
  var places = copy Place.all
  rng.shuffle(edit places[1..nights - 1])
  places.map(place => pitch_camp(place, edit rng))
}

// The parts are dealt again until they can reveal all but one of the ways out.
fn pitch_camp(place: Place, edit rng: random.Rng) -> Camp {
  loop {
    parts = Kind.all.flat_map(kind => deal(kind, place.staples(), edit rng))
    hopeless = place.ways_out().count(shape => not parts.any(part => slips(shape, part)))
    if hopeless <= 1 { return Camp { place, parts } }
  }
}

fn deal(kind: Kind, staples: [Part], edit rng: random.Rng) -> List<Part> {
  sure = of_kind(staples, kind)
  others = of_kind(Part.all, kind).filter(part => not sure.has(part))
  sure + rng.sample(others, parts_of_each_kind - sure.size)
}

test "a road visits every place once, from the house to the falls" (seed: Int) {
  places = camps(seed).map(camp => camp.place)
  expect places.size == nights and Place.all.all(place => places.has(place))
  expect places.first() == :house and places.last() == :falls
}

test "each camp has its staples, and two different parts of each kind" (seed: Int) {
  for camp in camps(seed) {
    expect camp.place.staples().all(part => camp.parts.has(part))
    for kind in Kind.all { expect Set.of(of_kind(camp.parts, kind)).size == 2 }
  }
}

expect camps(1) != camps(2)
