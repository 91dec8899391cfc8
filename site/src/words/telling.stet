// Tells a chapter of the saga.
import ../rules/chapters { Chapter }
import ../rules/parts { Part, slips }
import ../rules/road { Place }
import ../rules/shapes { Shape }
import ./phrases { as_shape, ordinal, the_parts, the_shapes }

pub fn title(chapter: Chapter) -> Text {
  morning = chapter.morning
  if morning.trap.flaw(morning.shape, chapter.rules()) is some(part) {
    "The {morning.shape.label} slips the {part.label}"
  } else if morning.is_netted() {
    "The {morning.shape.label} is caught in the net"
  } else {
    "The {morning.shape.label} is caught"
  }
}

// What the chapter's picture shows.
pub fn picture(chapter: Chapter) -> Text {
  if is_dragged(chapter) { "The gods drag the river. {title(chapter)}" } else { title(chapter) }
}

pub fn paragraphs(chapter: Chapter) -> List<Text> {
  ["{the_night(chapter)} {the_building(chapter)}", the_flight(chapter)]
}

fn is_dragged(chapter: Chapter) -> Bool {
  chapter.place.is_dragged_with(chapter.morning.trap, chapter.rules())
}

fn the_night(chapter: Chapter) -> Text {
  visions = chapter.last_night()
  clues = Set.of(visions.flat_map(vision => vision.clues)).keys()
  thoughts = match visions.size {
    1 => "one trap and burned it"
    2 => "two traps and burned them"
    else => "three traps and burned them"
  }

  "On the {ordinal(chapter.night)} night Loki hid {whereabouts(chapter.place)}. "
    + "He imagined {thoughts}, but at dawn wise Kvasir raked {the_parts(clues)} out of the ashes."
    + the_pattern(chapter)
}

fn the_pattern(chapter: Chapter) -> Text {
  match chapter.last_night().count(vision => vision.trap.is_net(chapter.rules())) {
    0 => ""
    1 => " A net had left its pattern in the ash, which Kvasir read knot by knot."
    else => " Each net had left its pattern in the ash, which Kvasir read knot by knot."
  }
}

fn the_building(chapter: Chapter) -> Text {
  trap = chapter.morning.trap
  purpose = if chapter.quarry().is_empty() {
    ""
  } else {
    " They meant it for {the_shapes(chapter.quarry())}."
  }

  made = if trap.is_net(chapter.rules()) { "knotted a net" } else { "wove a cage" }
  dragged = if is_dragged(chapter) { " Then they dragged it through the river." } else { "" }
  "The gods {made} of {trap.cord.label}, weighted it with the {trap.weight.label}, "
    + "baited it with the {trap.bait.label} and rigged it with the {trap.hinge.label}.{purpose}{dragged}"
}

fn the_flight(chapter: Chapter) -> Text {
  (trap, shape) = (chapter.morning.trap, chapter.morning.shape)
  foreseen = if chapter.visions.any(vision => vision.trap == trap) {
    "It was a trap of his own devising. "
  } else {
    ""
  }

  outcome = if trap.flaw(shape, chapter.rules()) is some(part) {
    ", and {escape(shape, part)}."
  } else if chapter.morning.is_netted() {
    ". The mesh closed round him, and he could find no way past the {trap.weight.label}. He began to explain, but nobody talks his way out of a net."
  } else {
    ". He went for the {trap.bait.label}, {springing(trap.hinge)}, and the {trap.cord.label} held. {bargain(chapter.captures)}"
  }

  "{foreseen}Loki fled {as_shape(shape)}{outcome}"
}

table whereabouts(place: Place) -> Str {
  :house    => "in a house with four doors, so that he could watch every road"
  :ironwood => "in Ironwood, where even the wolves go in pairs"
  :skerry   => "on the skerry where he once fought Heimdall for a necklace"
  :peaks    => "in the Giants’ Pass, among relations who owed him nothing"
  :forge    => "behind the forge of the dwarves, to whom he still owed his head"
  :shore    => "on Ægir’s shore, within earshot of the feast that he had ruined"
  :marsh    => "in Frigg’s own fen, because no one would think him fool enough"
  :tree     => "among the roots of the World Tree, and bribed the squirrel"
  :falls    => "beside Franang’s Falls, where the road runs out"
}

table springing(hinge: Part) -> Str {
  :gate  => "the gate swung shut"
  :bough => "the bough whipped up"
  :jaws  => "the jaws snapped"
  else   => "the string drew tight"
}

table bargain(captures: Int) -> Str {
  1    => "But he reminded Odin that they were blood brothers, and Odin, who hated to be reminded, gave him a day’s start."
  2    => "But he offered them his head, provided that they left his neck alone. While they argued over where the one ends, he went."
  else => "He opened his mouth to explain, and this time Thor put a hand over it."
}

table escape(shape: Shape, part: Part) -> Str {
  :salmon | :chain      => "slid between the links as if he had been buttered"
  :salmon | :stones     => "lay flat between two stones until the whole thing had passed over him"
  :salmon | :drawstring => "leapt the string as it closed, which salmon have done ever since"
  :seal   | :log        => "dived under the log, since the gods had forgotten that driftwood floats"
  :seal   | :honey      => "swam straight past the honey, which smelled nothing like fish"
  :seal   | :bough      => "lay on the bough, which could not lift him, until it cracked"
  :falcon | :horsehair  => "snipped the hairs one by one, looking Thor in the eye"
  :falcon | :apple      => "flew past the apple, having had trouble enough with apples"
  :falcon | :gate       => "was over the gate before it had finished creaking"
  :fly    | :chain      => "flew through a link, and then back through another to show that he could"
  :fly    | :pot        => "crawled into the pot and out through a crack in the bottom"
  :fly    | :gold       => "ignored the gold, there being a dunghill nearby"
  :mare   | :log        => "galloped off with the log bouncing behind, plowing the first furrow"
  :mare   | :herring    => "took one sniff of the herring and went the long way round"
  :mare   | :gate       => "cleared the gate with a yard to spare"
  :hare   | :rope       => "gnawed through the rope, splitting his lip, which no hare has been able to mend"
  :hare   | :gold       => "ran past the gold, since it could not be eaten"
  :hare   | :bough      => "was in and out again before the bough had straightened"
  :adder  | :rope       => "lay along the rope, passed for a length of it, and left when no one was counting"
  :adder  | :stones     => "poured himself away between the stones"
  :adder  | :honey      => "tasted the honey on the air, and found that he had no sweet tooth, only sharp ones"
  :crone  | :linen      => "unpicked every knot, tutting at the workmanship"
  :crone  | :anvil      => "levered up the anvil with a walking stick, and hobbled out underneath"
  :crone  | :jaws       => "poked the jaws with a walking stick, and stepped over them once they had shut"
  _       | _           => ""
}

// There is a tale for every way of slipping a part, and none for a way that doesn't work.
claim every shape: Shape {
  every part: Part { escape(shape, part).is_empty() != slips(shape, part) }
}
