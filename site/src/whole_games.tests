// Plays whole games by clicking, and after each move compares what the page shows with the model.
import test_tabs { BrowserTab, css, wait }
import ./playing {
  finish_move, open_saved, parts_in, prepare_move, save_of, shapes_in, text_of, tools_in,
}
import ./rules/journal { Journal }
import ./rules/model {
  Model, cornering_road, kinds, known_of_old, parts_of, random_game, slipped_parts, suited_shapes,
  traps_from,
}
import ./rules/parts { Part }
import ./rules/rulebook { Rules }
import ./rules/shapes { Shape }
import ./rules/traps { Trap }

with test_tabs

const ordinals: List<Str> = [
  "first", "second", "third", "fourth", "fifth", "sixth", "seventh", "eighth", "ninth",
]

// These list names as `parts_in` and `shapes_in` do.
fn part_names(parts: [Part]) -> Text {
  Part.all.filter(part => parts.has(part)).map(part => "{part.name}").join(" ")
}

fn shape_names(shapes: [Shape]) -> Text {
  Shape.all.filter(shape => shapes.has(shape)).map(shape => "{shape.name}").join(" ")
}

fn slipping(part: Part) -> Text {
  shape_names(Shape.all.filter(shape => slipped_parts(shape).has(part)))
}

fn is_flawless_in(model: Model, trap: Trap, part: Part) -> Bool {
  model.is_net(trap) and parts_of(trap).has(part) and part != trap.weight
}

fn rating(model: Model, shape: Shape) -> Text {
  if not model.ways_out().has(shape) { return "not revealed" }
  traps = traps_from(model.shelves())
  catching = traps.count(trap => model.holds(trap, shape))
  if catching == 0 { "safe" } else if catching == traps.size { "doomed" } else { "risky" }
}

fn check_night(tab: BrowserTab, model: Model) {
  (camp, shelves) = (model.road[model.night], model.shelves())
  expect text_of(tab, "h2").starts_with("The {ordinals[model.night]} night")
  expect text_of(tab, "h2 small").equals_no_case_ascii(camp.place.label)
  expect parts_in(tab, ".tile") == part_names(camp.parts)
  expect parts_in(tab, ".clue") == part_names(model.tonight().flat_map(burned => burned.left))
  on_bench = model.tonight().last()?.trap
  for part in camp.parts {
    is_tried = known_of_old.has(part) or model.burned.any(it => parts_of(it.trap).has(part))
    is_flawless = on_bench.map(trap => is_flawless_in(model, trap, part)) else false
    expect shapes_in(tab, "#flaws-{part.name} ")
      == if is_tried and not is_flawless { slipping(part) } else { "" }
    expect (text_of(tab, "#owner-{part.name}") == "secret") == not shelves.has(part)
  }

  shelved = kinds.flat_map(kind => shelves.filter(part => kind.has(part)))
  expect tab.texts(css(".find small")) == shelved.map(part => "{part.label}")
  expect shapes_in(tab, ".find[data-part={shelves[0].name}] ") == slipping(shelves[0])
  expect shapes_in(tab, ".sightings ") == shape_names(model.seen())
  expect shapes_in(tab, ".way") == shape_names(suited_shapes(camp.place))
  expect tab.texts(css(".way small")) == suited_shapes(camp.place).map(way => rating(model, way))
  tomorrow = model.road.get(model.night + 1).map(next => suited_shapes(next.place)) else []
  expect shapes_in(tab, ".tomorrow ") == shape_names(tomorrow)
  expect text_of(tab, ".warning").contains("The net waits") == model.has_nets
  expect text_of(tab, ".ledger").contains("can build a net")
    == traps_from(shelves).any(trap => model.is_net(trap))
}

fn imagine_trap(tab: BrowserTab, model: Model, trap: Trap) {
  prepare_move(tab, :imagine(trap))
  left = model.leftovers(trap)[0]
  expect text_of(tab, ".advice")
    == if model.is_net(trap) {
      "This is a net. Only its weight can be slipped, and the gods will find all of it in the ash."
    } else if model.shelves().has(left) {
      "The gods have all these parts. The {left.label} will be left, and become their newest find."
    } else {
      "The fire will leave the {left.label}, and the gods will learn that secret."
    }

  finish_move(tab, :imagine(trap))
  expect (tab.count(css(".net")) == 1) == model.is_net(trap)
  expect shapes_in(tab, ".runaway")
    == shape_names(Shape.all.filter(it => not model.holds(trap, it)))
  expect shapes_in(tab, ".held")
    == shape_names(Shape.all.filter(it => it != :himself and model.holds(trap, it)))
}

fn flee_as(tab: BrowserTab, model: Model, shape: Shape) {
  prepare_move(tab, :flee(shape))
  if shape != :himself {
    marked = model.shelves().filter(part => slipped_parts(shape).has(part))
    expect parts_in(tab, ".find.slipped") == part_names(marked)
  }

  finish_move(tab, :flee(shape))
  wait(2s)
}

// A morning is told in the same way on its own screen and in the saga.
fn check_telling(tab: BrowserTab, within: Str, model: Model, night: Int) {
  dawn = model.dawns[night]
  is_caught = model.holds(dawn.trap, dawn.shape)
  expect parts_in(tab, "{within} .contraption > ") == part_names(parts_of(dawn.trap))
  expect shapes_in(tab, "{within} .runner") == dawn.shape.name
  expect tab.count(css("{within} .runner.trapped")) == if is_caught { 1 } else { 0 }
  expect text_of(tab, "{within} h3").contains("The {dawn.shape.label} is caught") == is_caught
  expect text_of(tab, "{within} .invention h4")
    == (dawn.tool.map(tool => "How we got the {tool.label}") else "")

  is_net = model.is_net(dawn.trap)
  expect (tab.count(css("{within} .net")) == 1) == is_net
  expect (tab.count(css("{within} .dragging")) == 1) == (is_net and night == 8)
  if is_net and not is_caught {
    expect text_of(tab, "{within} h3").contains("slips the {dawn.trap.weight.label}")
  }

  tale = text_of(tab, "{within} p")
  burned = model.burned.filter(it => it.night == night)
  raked = between(tale, "Kvasir raked", "out of the ashes")
  expect part_names(Part.all.filter(part => raked.contains(part.label)))
    == part_names(burned.flat_map(it => it.left))
  expect between(tale, "He imagined ", " ") == ["one", "two", "three"][burned.size - 1]
  expect tale.contains("pattern in the ash") == burned.any(it => model.is_net(it.trap))
  expect tale.contains("nobody talks his way out") == (is_net and is_caught)
  expect between(tale, if is_net { "a net of " } else { "a cage of " }, ".")
    == "{dawn.trap.cord.label}, weighted it with the {dawn.trap.weight.label}, baited it with the {dawn.trap.bait.label} and rigged it with the {dawn.trap.hinge.label}"

  quarry = model.dawns[..night].map(it => it.shape).filter(shape => model.holds(dawn.trap, shape))
  meant = between(tale, "They meant it for", ".")
  expect shape_names(Shape.all.filter(shape => meant.contains(shape.label))) == shape_names(quarry)
  expect tale.contains("his own devising")
    == model.burned.any(it => it.night <= night and it.trap == dawn.trap)
}

fn between(text: Str, from: Str, to: Str) -> Text {
  rest = text.cut_text(from).1 else return ""
  rest.cut_text(to).0
}

fn origin(model: Model, part: Part) -> Text {
  if known_of_old.has(part) { return "known of old" }
  first = model.burned.first_where(burned => burned.left.has(part)) else panic("it was never left")
  "from your ashes, on the {ordinals[first.night]} night"
}

fn check_morning(tab: BrowserTab, model: Model) {
  check_telling(tab, ".morning", model, model.night)
  trap = model.dawns[model.night].trap
  expect text_of(tab, ".captures")
    == if model.is_netted() { "Caught in the net" } else { "Caught {model.captures()} of 3" }
  expect shapes_in(tab, ".reasons ")
    == shape_names(Shape.all.filter(it => not model.holds(trap, it)))
  expect tab.texts(css(".reasons small")) == parts_of(trap).map(part => origin(model, part))
  ending = if model.is_netted() {
    "Loki is bound in the net"
  } else if model.captures() == 3 {
    "Loki is bound"
  } else {
    "Loki goes free"
  }

  expect text_of(tab, ".ending h3") == if model.is_over() { ending } else { "" }

  (seen, tied) = (model.seen(), model.best_traps().size)
  buildable = traps_from(model.shelves()).size
  if seen.is_empty() or buildable == 1 { return }
  reasons = text_of(tab, ".reasons p")
  caught = seen.count(shape => model.holds(trap, shape))
  expect reasons.starts_with("It catches {caught} of the {seen.size} shape")
  expect reasons.contains("the {buildable} traps that they could build")
  expect between(reasons, "could build, ", " ") == if tied == 1 { "" } else { "{tied}" }
}

fn check_saga(tab: BrowserTab, model: Model) {
  tab.click("Read the saga")
  expect tab.count(css(".leaf")) == model.dawns.size
  for night in 0..model.dawns.size {
    check_telling(tab, ".leaf:nth-of-type({night + 1})", model, night)
  }

  tools = model.dawns.filter_map(dawn => dawn.tool)
  totals = text_of(tab, ".tally").words().list().filter_map(word => word.to_int())
  expect totals == [model.burned.size, model.dawns.size - model.captures(), tools.size]
  epilogue = text_of(tab, ".epilogue p")
  is_unbuilt = model.captures() < 3 and not tools.has(:net)
  expect epilogue.contains("kept the net to himself") == (is_unbuilt and not model.has_nets)
  expect epilogue.contains("they never built it") == (is_unbuilt and model.has_nets)

  expect tools_in(tab).sorted() == tools.map(tool => "{tool.label}").sorted()
}

fn check_game(seed: Int, rules: Rules, player: Int) {
  tab = open_saved(save_of(Journal { seed, rules: if rules == :nets { rules } else { none } }))
  var model = Model(seed, rules)
  for move in random_game(seed, rules, player) {
    if not model.allows(move) { continue }
    match move {
      :imagine(trap) => imagine_trap(tab, model, trap)
      :flee(shape) => flee_as(tab, model, shape)
      :make_camp => finish_move(tab, move)
    }

    model.play(move)
    if model.is_morning() { check_morning(tab, model) } else { check_night(tab, model) }
  }

  check_saga(tab, model)
}

test "the page shows whole games as the model plays them" {
  set_time_limit(120s)

  // These have a morning with no new tool, freedom after a capture on the last morning, freedom
  // with the net invented, and a run in his own skin followed by binding on the last morning.
  (seed, player) = each((2, 2), (5, 5), (11, 11), (cornering_road, 17))
  check_game(seed, :cages, player)
}

test "the page shows whole games with nets as the model plays them" {
  set_time_limit(120s)

  // These have two nets at the Falls and then a third capture that is in a net, freedom after
  // slipping three nets, and freedom from gods who never build one, even at the Falls.
  seed = each(12, 27, 97)
  check_game(seed, :nets, seed)
}
