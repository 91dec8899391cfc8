// The game as README.md describes it, written plainly. It has its own tables and calls none of the
// real rules, apart from taking their road, so that a slip in those can't be in both. Keep it so.
import random
import ./journal { Move }
import ./parts { Part }
import ./road { Camp, Place, camps }
import ./rulebook { Rules }
import ./shapes { Shape }
import ./tools { Tool }
import ./traps { Trap }

const cords: List<Part> = [:rope, :chain, :horsehair, :linen]
const weights: List<Part> = [:log, :pot, :stones, :anvil]
const baits: List<Part> = [:honey, :herring, :apple, :gold]
const hinges: List<Part> = [:gate, :bough, :jaws, :drawstring]

pub const kinds: List<List<Part>> = [cords, weights, baits, hinges]
pub const known_of_old: List<Part> = [:rope, :log, :honey, :gate]

const slowest_first: List<Part> = [
  :anvil, :jaws, :chain, :stones, :gold, :pot, :log, :apple, :bough, :herring, :gate, :rope, :honey,
  :drawstring, :horsehair, :linen,
]

pub table slipped_parts(shape: Shape) -> List<Part> {
  :salmon  => [:chain, :stones, :drawstring]
  :seal    => [:log, :honey, :bough]
  :falcon  => [:horsehair, :apple, :gate]
  :fly     => [:chain, :pot, :gold]
  :mare    => [:log, :herring, :gate]
  :hare    => [:rope, :gold, :bough]
  :adder   => [:rope, :stones, :honey]
  :crone   => [:linen, :anvil, :jaws]
  :himself => []
}

pub table suited_shapes(place: Place) -> List<Shape> {
  :house    => [:falcon, :fly, :mare, :hare]
  :ironwood => [:falcon, :hare, :adder, :crone]
  :skerry   => [:salmon, :seal, :falcon, :fly]
  :peaks    => [:falcon, :mare, :hare, :crone]
  :forge    => [:fly, :mare, :adder, :crone]
  :shore    => [:salmon, :seal, :mare, :crone]
  :marsh    => [:salmon, :seal, :fly, :adder]
  :tree     => [:fly, :mare, :hare, :adder]
  :falls    => [:salmon, :seal, :adder, :crone]
}

// A row for each cord, and a column for each hinge.
const hinged_tools: List<List<Tool>> = [
  [:basket, :swing, :tongs, :lasso],
  [:cradle, :scales, :padlock, :key_ring],
  [:sieve, :fiddle, :shears, :purse],
  [:loom, :umbrella, :clothes_peg, :net],
]

const weight_tools: List<Tool> = [:rolling_pin, :bell, :quern, :anchor]
const bait_tools: List<Tool> = [:candle, :comb, :fork, :mirror]

pub fn parts_of(trap: Trap) -> List<Part> { [trap.cord, trap.weight, trap.bait, trap.hinge] }

// The traps that come first have the parts that come first.
pub fn traps_from(parts: [Part]) -> List<Trap> {
  var traps = List<Trap>()
  for cord in parts.filter(part => cords.has(part)) {
    for weight in parts.filter(part => weights.has(part)) {
      for bait in parts.filter(part => baits.has(part)) {
        for hinge in parts.filter(part => hinges.has(part)) {
          traps.push(Trap { cord, weight, bait, hinge })
        }
      }
    }
  }

  traps
}

pub fn tools_from(trap: Trap) -> List<Tool> {
  at = kinds.map(kind => kind.find_where(part => parts_of(trap).has(part)) else panic("no part"))
  [hinged_tools[at[0]][at[3]], weight_tools[at[1]], bait_tools[at[2]]]
}

pub data Burned { night: Int, trap: Trap, left: List<Part> }
pub data Dawn { trap: Trap, shape: Shape, tool: Tool? }

pub data Model {
  has_nets: Bool,
  road: List<Camp>,
  night: Int = 0,
  burned: List<Burned> = [],
  dawns: List<Dawn> = [],
}

pub fn Model.new(seed: Int, rules: Rules) -> Model {
  Model { has_nets: rules == :nets, road: camps(seed) }
}

pub fn Model.is_net(self, trap: Trap) -> Bool {
  @has_nets and parts_of(trap).has(:linen) and parts_of(trap).has(:drawstring)
}

pub fn Model.holds(self, trap: Trap, shape: Shape) -> Bool {
  flaws = parts_of(trap).filter(part => weights.has(part) or not @is_net(trap))
  not flaws.any(part => slipped_parts(shape).has(part))
}

pub fn Model.is_morning(self) -> Bool { @dawns.size > @night }

pub fn Model.tonight(self) -> List<Burned> { @burned.filter(burned => burned.night == @night) }

pub fn Model.captures(self) -> Int { @dawns.count(dawn => @holds(dawn.trap, dawn.shape)) }

pub fn Model.is_netted(self) -> Bool {
  @dawns.any(dawn => @is_net(dawn.trap) and @holds(dawn.trap, dawn.shape))
}

pub fn Model.is_over(self) -> Bool { @is_netted() or @captures() == 3 or @dawns.size == 9 }

// The gods' parts, with the one that they last found first.
pub fn Model.shelves(self) -> List<Part> {
  Set.of(@burned.reversed().flat_map(burned => burned.left) + known_of_old).keys()
}

// The shapes in which Loki fled before this night.
pub fn Model.seen(self) -> List<Shape> { Set.of(@dawns[..@night].map(dawn => dawn.shape)).keys() }

pub fn Model.leftovers(self, trap: Trap) -> List<Part> {
  if @is_net(trap) { return parts_of(trap) }
  parts = slowest_first.filter(part => parts_of(trap).has(part))
  [parts.first_where(part => not @shelves().has(part)) else parts[0]]
}

// The traps that catch the most shapes seen, with the newest parts first.
pub fn Model.best_traps(self) -> List<Trap> {
  (traps, seen) = (traps_from(@shelves()), @seen())
  most = traps.map(trap => seen.count(shape => @holds(trap, shape))).max()
  traps.filter(trap => seen.count(shape => @holds(trap, shape)) == most)
}

pub fn Model.ways_out(self) -> List<Shape> {
  tonight = @tonight()
  ways = suited_shapes(@road[@night].place)
    .filter(shape => tonight.any(burned => not @holds(burned.trap, shape)))
  if ways.is_empty() and tonight.size == 3 { [:himself] } else { ways }
}

pub fn Model.owes_net(self) -> Bool {
  @has_nets and @night == 8 and not @tonight().any(burned => @is_net(burned.trap))
}

pub fn Model.allows(self, move: Move) -> Bool {
  match move {
    :imagine(trap) => not @is_morning()
      and @tonight().size < 3
      and @tonight().all(burned => burned.trap != trap)
      and parts_of(trap).all(part => @road[@night].parts.has(part))
      and (@is_net(trap) or not @owes_net())
    :flee(shape) => not @is_morning() and @ways_out().has(shape)
    :make_camp => @is_morning() and not @is_over()
  }
}

pub fn Model.play(edit self, move: Move) {
  if not @allows(move) { return }
  match move {
    :imagine(trap) => @burned.push(Burned { night: @night, trap, left: @leftovers(trap) })
    :flee(shape) => {
      trap = @best_traps()[0]
      tool = tools_from(trap).first_where(tool => @dawns.all(dawn => dawn.tool != tool))
      @dawns.push(Dawn { trap, shape, tool })
    }
    :make_camp => @night += 1
  }
}

// The moves of a whole game, among which are many that the rules refuse. A careful player mostly
// avoids the gods' trap, and a hapless one imagines traps that reveal nothing wherever he can.
pub fn random_game(seed: Int, rules: Rules, player: Int) -> List<Move> {
  var rng = random.new(player), model = Model(seed, rules), moves = List<Move>()
  is_careful = rng.chance(0.5)
  while not model.is_over() {
    camp = model.road[model.night]
    at_hand = traps_from(camp.parts)
    useless =
      at_hand.filter(trap => suited_shapes(camp.place).all(shape => model.holds(trap, shape)))
    escapes = model.ways_out().filter(shape => not model.holds(model.best_traps()[0], shape))
    move: Move = match rng.below(8) {
      0 => :imagine(pick(traps_from(Part.all), edit rng))
      1 => :flee(pick(Shape.all, edit rng))
      2 | 3 => :make_camp
      4 | 5 if is_careful and not escapes.is_empty() => :flee(pick(escapes, edit rng))
      _ if not is_careful and useless.size >= 3 and not model.owes_net() =>
        :imagine(pick(useless, edit rng))
      else => :imagine(pick(at_hand, edit rng))
    }

    model.play(move)
    moves.push(move)
  }

  moves + [:make_camp]
}

fn pick<T: Copy>(items: [T], edit rng: random.Rng) -> T { items[rng.below(items.size)] }

// Few roads have a camp where three traps can reveal nothing. This one's second camp is such a one.
pub const cornering_road = 392

fn played_out(seed: Int, rules: Rules, player: Int) -> Model {
  var model = Model(seed, rules)
  for move in random_game(seed, rules, player) { model.play(move) }
  model
}

test "random games often reach each ending, and a night with no way out" {
  games = List.filled_by(40, player => played_out(player, :cages, player))
  expect 10 <= games.count(game => game.captures() == 3) <= 30
  cornered = List.filled_by(40, player => played_out(cornering_road, :cages, player))
  expect cornered.count(game => game.dawns[1].shape == :himself) >= 10
}

test "with nets, random games often reach each of the three endings, and the Falls" {
  games = List.filled_by(100, player => played_out(player, :nets, player))
  expect games.count(game => game.is_netted()) >= 5
  expect games.count(game => not game.is_netted() and game.captures() == 3) >= 5
  expect games.count(game => not game.is_netted() and game.captures() < 3) >= 5
  expect games.count(game => game.is_netted() and game.night == 8) >= 5
}
