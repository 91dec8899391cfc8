// Play that the browser wouldn't save.
import json
import test_tabs { BrowserTab, css, open_tab, role }
import ./playing {
  chain_trap, choose, fen_net, flee, imagine, make_move, open_link, open_old_saga, parts_in,
  road_shown, rope_trap, spend_night, text_of, tools_in, unsaved_notice,
}
import ./rules/journal { Journal, Move }
import ./rules/model { Model, kinds, traps_from }
import ./rules/tools { Tool }

with test_tabs

test "the game goes on when the browser can't save it" {
  tab = open_old_saga()
  tab.set_storage_full(true)
  imagine(tab, rope_trap)
  flee(tab, "Hare")
  expect text_of(tab, "article h3") == "The hare slips the bast rope"
}

test "every screen says that the game isn't saved, until a move saves all of it" {
  tab = open_link(1)
  expect not tab.is_visible(unsaved_notice)
  tab.set_storage_full(true)
  imagine(tab, chain_trap)
  expect tab.texts(role(:alert)) == [unsaved_notice] and not tab.is_visible("Dismiss")
  flee(tab, "Fly")
  for screen in ["The tools", "The saga", "The flight"] {
    tab.click(screen)
    expect tab.texts(role(:alert)) == [unsaved_notice]
  }

  tab.set_storage_full(false)
  tab.click("Run until nightfall")
  expect not tab.is_visible(unsaved_notice)
  tab.reload()
  expect text_of(tab, "h2").starts_with("The second night")
  expect tools_in(tab) == ["cradle"]
}

test "a first fire that can't be saved has the notice, and is gone after a reload" {
  tab = open_tab("/")
  tab.set_storage_full(true)
  choose(tab, ["Light the fire", "To the fire"])
  expect text_of(tab, "h2").starts_with("The first night") and tab.is_visible(unsaved_notice)
  tab.reload()
  expect tab.is_visible("Light the fire") and not tab.is_visible(unsaved_notice)
  expect tab.stored_keys(:local).is_empty()
}

test "an ending that wasn't saved keeps its tools, if starting over can be saved" {
  tab = open_link(1)
  spend_night(tab, chain_trap, "Fly")
  imagine(tab, fen_net)
  tab.set_storage_full(true)
  flee(tab, "Fly")
  expect text_of(tab, ".ending h3") == "Loki is bound in the net" and tab.is_visible(unsaved_notice)
  tab.click("Read the saga")
  expect tab.is_visible(unsaved_notice)

  tab.set_storage_full(false)
  choose(tab, ["Try this road again", "Erase it"])
  expect not tab.is_visible(unsaved_notice)
  tab.reload()
  expect text_of(tab, "h2").starts_with("The first night")
  expect tools_in(tab) == ["cradle", "net"]
}

test "a linked road that can't be saved gives way to the saved saga at a reload" {
  tab = open_link(1)
  imagine(tab, chain_trap)
  tab.set_storage_full(true)
  tab.visit("/?road=6")
  choose(tab, ["Give it up", "The saga"])
  expect text_of(tab, ".road") == "Road 6" and tab.is_visible(unsaved_notice)
  tab.reload()
  expect road_shown(tab) == 1 and not tab.is_visible(unsaved_notice)
  expect text_of(tab, ".remaining") == "Time for 2 more traps tonight"
}

test "each tab keeps its own unsaved play, until one of them saves" {
  first = open_link(1)
  first.set_storage_full(true)
  imagine(first, chain_trap)
  second = open_tab("/")
  choose(second, ["The saga", "The tools"])
  second.reload()
  expect first.is_visible(unsaved_notice) and not second.is_visible(unsaved_notice)
  expect text_of(first, ".remaining") == "Time for 2 more traps tonight"
  expect text_of(second, ".remaining") == "Time for 3 more traps tonight"
  imagine(second, rope_trap)
  expect first.is_visible(unsaved_notice) and second.is_visible(unsaved_notice)

  first.set_storage_full(false)
  flee(first, "Fly")
  for tab in [first, second] {
    expect text_of(tab, "article h3") == "The fly slips the iron chain"
    expect not tab.is_visible(unsaved_notice)
  }
}

test "another tab's save wins over unsaved play, and the first tab then saves as usual" {
  first = open_link(1)
  first.set_storage_full(true)
  imagine(first, chain_trap)
  first.set_storage_full(false)
  second = open_tab("/")
  imagine(second, rope_trap)
  save = second.stored(:local, "progress")
  second.close()

  if parts_in(first, ".find").contains("chain") { flee(first, "Mare") }
  expect text_of(first, "h2").starts_with("The first night")
  expect text_of(first, ".remaining") == "Time for 2 more traps tonight"
  expect parts_in(first, ".find") == "rope log honey gate"
  expect not first.is_visible(unsaved_notice) and first.stored(:local, "progress") == save

  flee(first, "Hare")
  first.reload()
  expect text_of(first, "article h3") == "The hare slips the bast rope"
  expect tools_in(first) == ["basket"]
}

test "a tab catches up while storage is still full, and leaves the other tab's text alone" {
  tab = open_link(1)
  tab.set_storage_full(true)
  spend_night(tab, chain_trap, "Fly")
  save = `{"journal": {"seed": 5}}`
  is_heard = each(true, false)
  tab.store(:local, "progress", save, is_heard: is_heard)
  if not is_heard { choose(tab, ["Start over", "Give it up"]) }
  expect road_shown(tab) == 5 and not tab.is_visible(unsaved_notice)
  expect tab.stored(:local, "progress") == save
}

test "unsaved play outlasts making room by removing the save" {
  tab = open_link(1)
  tab.set_storage_full(true)
  imagine(tab, chain_trap)
  tab.store(:local, "progress", none, is_heard: each(true, false))
  tab.set_storage_full(false)
  expect tab.is_visible(unsaved_notice)
  flee(tab, "Fly")
  expect not tab.is_visible(unsaved_notice)
  tab.reload()
  expect tools_in(tab) == ["cradle"]
}

fn expect_notice_in_the_clear(tab: BrowserTab, height: Int) {
  box = tab.bounding_box(role(:alert))
  expect 0.0 <= box.y <= F64(height) - box.height
  expect not tab.bounding_boxes(css("button, .trail li")).any(control => control.overlaps(box))
}

test "the notice comes into sight, covers no control, and isn't printed" {
  set_time_limit(120s)
  (width, height) = each((360, 700), (1280, 800))
  tab = open_link(1)
  tab.resize(width, height)
  tab.set_storage_full(true)
  imagine(tab, chain_trap)
  expect_notice_in_the_clear(tab, height)
  flee(tab, "Fly")
  for screen in ["The flight", "The tools", "The saga"] {
    tab.click(screen)
    expect_notice_in_the_clear(tab, height)
  }

  tab.set_printing(true)
  expect tab.is_visible(css(".leaf")) and not tab.is_visible(unsaved_notice)
}

// A game as the model has it, with the tools of earlier sagas.
data Game { seed: Int, moves: List<Move> = [], tools: List<Tool> = [] }

fn Game.model(self) -> Model {
  var model = Model(@seed, :nets)
  for move in @moves { model.play(move) }
  model
}

fn Game.collected(self) -> List<Tool> {
  Set.of(@tools + @model().dawns.filter_map(dawn => dawn.tool)).keys()
}

fn Game.text(self) -> Text {
  journal = json.encode(Journal { seed: @seed, rules: :nets, moves: @moves })
  `{"journal":` + journal + `,"tools":` + json.encode(@tools) + "}"
}

// The two players choose different moves wherever they can. There is none once the saga is over.
fn Game.next_move(self, is_rival: Bool) -> Move? {
  model = @model()
  traps = traps_from(model.road[model.night].parts).map(trap => Move.imagine(trap))
  moves = (model.ways_out().map(shape => Move.flee(shape)) + [:make_camp] + traps).filter(
    move => model.allows(move)
  )
  if is_rival { moves.last() } else { moves.first() }
}

fn expect_shown(tab: BrowserTab, game: Game) {
  model = game.model()
  expect tab.count(css(".trail .outcome")) == model.dawns.size
  expect tab.count(css(".morning")) == if model.is_morning() { 1 } else { 0 }
  if model.is_morning() { return }
  expect text_of(tab, ".remaining").contains("Time for {3 - model.tonight().size} ")
    or model.tonight().size == 3
  shelved = kinds.flat_map(kind => model.shelves().filter(part => kind.has(part)))
  expect tab.texts(css(".find small")) == shelved.map(part => "{part.label}")
}

// `has_room` is whether the browser can save just then. A frozen tab doesn't hear of another's
// move.
type Step = move(has_room: Bool) | start_over(has_room: Bool) | rival_moves(is_heard: Bool) | reload
type Steps = List<Step> where it.size <= 8

test "whatever fails and whoever plays, what shows is saved or is said not to be" (steps: Steps) {
  set_time_limit(120s)
  tab = open_link(1)
  var saved = Game { seed: 1 }, shown = Game { seed: 1 }, is_behind = false
  for step in steps {
    var played = copy shown
    match step {
      :move(has_room) => {
        move = shown.next_move(false) else continue
        tab.set_storage_full(not has_room)
        make_move(tab, move)
        played.moves.push(move)
      }
      :start_over(has_room) => {
        tab.set_storage_full(not has_room)
        tab.click("Start over")
        if not shown.moves.is_empty() { tab.click(css("dialog .danger")) }
        played = Game { seed: road_shown(tab), tools: shown.collected() }
      }
      :rival_moves(_) => {
        move = saved.next_move(true) else continue
        tab.set_storage_full(false)
        saved.moves.push(move)
        tab.store(:local, "progress", saved.text(), is_heard: step is :rival_moves(true))
        is_behind = true
      }
      :reload => tab.reload()
    }

    match step {
      :rival_moves(false) => {}
      :move(has_room) | :start_over(has_room) if not is_behind or saved == shown => {
        if has_room { saved = played }
        (shown, is_behind) = (played, false)
      }
      else => (shown, is_behind) = (saved, false)
    }

    expect tab.stored(:local, "progress") == saved.text()
    expect_shown(tab, shown)
    expect is_behind or tab.is_visible(unsaved_notice) == (shown != saved)
  }

  expect road_shown(tab) == shown.seed
  expect tools_in(tab).size == shown.collected().size
}
