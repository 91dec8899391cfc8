// A save is only a seed and its moves, so any change to the rules can change a saga that someone
// is in the middle of. These answers were recorded from the first version of the game. If one of
// them changes, so do players' saves.
import codec
import json
import sha256 { sha256 }
import ./chapters { chapters }
import ./journal { Journal }
import ./parts { Part }
import ./road { camps }

const freed: Str = embed "old_saves/free.json"
const bound: Str = embed "old_saves/bound.json"

fn names(parts: [Part]) -> Text { parts.map(part => "{part.name}").join(" ") }

fn road_of(seed: Int) -> List<Text> {
  camps(seed).map(camp => "{camp.place.name}: {names(camp.parts)}")
}

// Each line has a night's place and ashes, and then the morning's trap, shape, outcome and tool.
fn replayed(save: Str) -> List<Text> {
  saga = json.decode<Journal>(save).saga()
  chapters(saga).map(chapter => {
    morning = chapter.morning
    ashes = names(chapter.last_night().flat_map(vision => vision.clues))
    outcome = if morning.is_capture() { "caught" } else { "escaped" }
    tool = chapter.invention?.name else "nothing"
    "{chapter.place.name}: {ashes} / {names(morning.trap.parts())} / {morning.shape.name} {outcome} / {tool}"
  })
}

test "an old save in which Loki goes free replays as it was played" {
  expect replayed(freed) == [
    "house: herring / rope log herring gate / hare escaped / basket",
    "forge: chain anvil / chain anvil herring gate / crone escaped / cradle",
    "tree: jaws gold / chain log herring gate / fly escaped / rolling_pin",
    "marsh: apple drawstring jaws / chain log apple drawstring / fly escaped / key_ring",
    "peaks: horsehair / horsehair log apple drawstring / falcon escaped / purse",
    "shore: bough anvil / horsehair log apple drawstring / salmon escaped / fork",
    "ironwood: anvil / horsehair log apple gate / crone caught / sieve",
    "skerry: chain linen log / linen log herring jaws / fly caught / clothes_peg",
    "falls: stones pot / linen log herring jaws / seal escaped / comb",
  ]
}

test "an old save in which Loki is bound replays as it was played" {
  expect replayed(bound) == [
    "house: stones / rope stones honey gate / falcon escaped / basket",
    "marsh: anvil jaws herring / rope anvil herring jaws / himself caught / tongs",
    "ironwood: bough linen pot / linen pot herring bough / hare escaped / umbrella",
    "skerry: horsehair / linen pot herring jaws / seal caught / clothes_peg",
    "tree: chain apple chain / chain pot herring jaws / adder caught / padlock",
  ]
}

test "a seed deals the road that it always has" {
  expect road_of(1) == [
    "house: rope chain log stones honey gold gate jaws",
    "marsh: linen rope pot anvil apple honey drawstring bough",
    "ironwood: chain rope log stones herring apple bough jaws",
    "tree: chain rope pot anvil apple gold drawstring bough",
    "skerry: linen horsehair pot stones herring honey gate drawstring",
    "peaks: horsehair chain pot log honey apple jaws bough",
    "forge: chain horsehair anvil pot gold apple jaws gate",
    "shore: horsehair linen anvil log gold honey jaws bough",
    "falls: linen chain stones anvil apple gold drawstring bough",
  ]

  // These seeds run from the first road to the last.
  roads = List.filled_by(1000, number => road_of(number * 1001).join("\n"))
  expect codec.hex(sha256(roads.join("\n\n")))
    == "7e480db4da0ae6ec44ed6385ff48b2157c61524209b0ed2537147166025a4b89"
}
