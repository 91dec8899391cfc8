// That the page fits its window, at a few telling sizes. test/fit.mjs measures every screen, with a
// larger font and a scroll bar too.
import test_tabs { BoundingBox, BrowserTab, css, role }
import ./playing {
  Device, chain_trap, choose, fen_net, first_net, flee, imagine, open_link, open_new_saga,
  open_old_saga, parts_in, reach_second_dawn, rope_trap, shapes_in, spend_night, text_of,
}

with test_tabs

fn is_inside(inner: BoundingBox, outer: BoundingBox) -> Bool {
  outer.x <= inner.x <= outer.x + outer.width - inner.width
    and outer.y <= inner.y <= outer.y + outer.height - inner.height
}

// A small phone.

test "every screen fits a small phone, and each stage opens at its top" {
  set_time_limit(120s)
  tab = open_old_saga()
  tab.resize(360, 700)
  reach_second_dawn(tab)

  // Imagining a trap leaves the page where it is, scrolled down to the bench.
  expect tab.bounding_box(css("#masthead")).y < 0
  expect not tab.overflows_horizontally(css("html"))
  flee(tab, "Fly")
  expect tab.bounding_box(css(".morning .scene")).y >= 0
  for screen in ["The flight", "The saga", "The tools"] {
    tab.click(screen)
    expect not tab.overflows_horizontally(css("html"))
  }

  tab.click("The flight")
  tab.click("Run until nightfall")
  expect tab.bounding_box(css(".night h2")).y >= 0
}

test "a net's screens fit a small phone" {
  set_time_limit(120s)
  tab = open_new_saga()
  spend_night(tab, chain_trap, "Fly")
  tab.resize(360, 700)
  imagine(tab, fen_net)
  expect tab.count(css(".warning")) == 2 and not tab.overflows_horizontally(css("html"))
  tab.click("How to play")
  expect not tab.overflows_horizontally(css("dialog"))
  tab.click("To the fire")
  flee(tab, "Fly")
  expect not tab.overflows_horizontally(css("html"))
  tab.click("Read the saga")
  expect not tab.overflows_horizontally(css("html"))
}

// The narrowest window that the page is meant for.

const narrowest = BoundingBox { x: 0.0, y: 0.0, width: 320.0, height: 700.0 }

fn imagine_first_net() -> BrowserTab {
  tab = open_link(2027, device: Device { width: 320, height: 700, has_touch: true })
  imagine(tab, first_net)
  tab.scroll_by(css(".bench"), 0.0, -5000.0)
  tab
}

test "at 320 pixels all nine nights are whole, and so are the words of the first and the last" {
  set_time_limit(120s)
  tab = imagine_first_net()
  expect not tab.overflows_horizontally(css("html"))
  nights = tab.bounding_boxes(css(".trail li"))
  expect nights.size == 9 and nights.all(night => is_inside(night, narrowest))
  for night in ["#night-0", "#night-8"] {
    tab.tap(css(night))
    expect is_inside(tab.bounding_box(role(:tooltip)), narrowest)
    expect not tab.overflows_horizontally(css(".floating-panel"))
  }
}

test "at 320 pixels a part's name and shapes are whole and apart, on its tile and on the shelf" {
  set_time_limit(120s)
  tab = imagine_first_net()
  (card, name) = each((".tile[data-part=log]", "b"), (".find[data-part=log]", "small"))
  marks = tab.bounding_boxes(css("{card} > {name}, {card} .token"))
  expect marks.size == 3 and not tab.overflows_horizontally(css(card))
  for at, mark in marks {
    expect is_inside(mark, tab.bounding_box(css(card)))
    expect not marks[..at].any(other => other.overlaps(mark))
  }
}

// The tiles, in the windows where they have the least room.

// The tiles whose name or shapes stick out, or overlap each other or any "secret".
fn misfits(tab: BrowserTab) -> List<Text> {
  parts = parts_in(tab, ".tile").words().list()
  expect parts.size == 8
  secrets = tab.bounding_boxes(css(".secret"))
  var found = List<Text>()
  for part in parts {
    tile = ".tile[data-part={part}]"
    marks = tab.bounding_boxes(css("{tile} > b, {tile} .token"))
    for at, mark in marks {
      is_clear = not (marks[..at] + secrets).any(other => other.overlaps(mark))
      if not is_clear or not is_inside(mark, tab.bounding_box(css(tile))) { found.push(part) }
    }
  }

  found
}

test "the first night's tiles fit just above each change of layout" {
  set_time_limit(120s)
  (width, height) = each((1200, 800), (721, 800), (737, 800), (1181, 800), (1208, 800), (736, 414))
  tab = open_link(2027, device: Device { width, height })
  expect misfits(tab) == []
  expect shapes_in(tab, ".tile[data-part=rope] ") == "hare adder"
  expect shapes_in(tab, ".tile[data-part=log] ") == "seal mare"
  expect shapes_in(tab, ".tile[data-part=honey] ") == "seal adder"
  expect shapes_in(tab, ".tile[data-part=gate] ") == "falcon mare"
  for part in ["linen", "stones", "herring", "drawstring"] {
    expect text_of(tab, "#flaws-{part}, #owner-{part}") == "untried | secret"
  }
}

test "on a tablet, a ringed shape doesn't cover its part's name" {
  set_time_limit(120s)
  tab = open_link(1, device: Device { width: 1194, height: 834 })
  spend_night(tab, rope_trap, "Hare")
  expect text_of(tab, "h2 small") == "Frigg’s Fen"
  expect misfits(tab) == []
  expect text_of(tab, ".tile[data-part=rope] > b") == "Bast rope"
  expect not tab.overflows_horizontally(css(".tile[data-part=rope] > b"))
  expect shapes_in(tab, ".tile[data-part=rope] .token.seen ") == "hare"
  expect shapes_in(tab, ".tile[data-part=rope] .token:not(.seen) ") == "adder"
}

test "the tiles fit as the window narrows, and what was picked stays picked" {
  set_time_limit(120s)
  tab = open_link(2027, device: Device { width: 1280, height: 800 })
  choose(tab, ["linen twine", "driftwood log", "Mare"])
  for width in [1280, 1200, 730] {
    tab.resize(width, 800)
    expect misfits(tab) == []
    expect text_of(tab, "[aria-pressed=true] > b") == "Linen twine | Driftwood log | Mare"
    expect text_of(tab, ".remaining") == "Time for 3 more traps tonight"
  }
}

// A box's left edge and its width, which don't depend on the typeface.
fn spans(boxes: [BoundingBox]) -> Text {
  boxes.map(box => "{box.x.round()}+{box.width.round()}").join(" ")
}

test "where the tiles have room, the first night keeps its columns" {
  set_time_limit(120s)
  (width, top_row, picture_and_shelves) = each(
    (360, "10+166 184+166", "10+341 10+341"),
    (390, "10+181 199+181", "10+371 10+371"),
    (800, "16+185 210+185 405+185 599+185", "16+768 16+768"),
    (1024, "19+239 268+239 517+239 766+239", "19+986 19+440"),
    (1280, "19+188 216+188 414+188 611+188", "19+779 821+440"),
    (1366, "19+209 238+209 457+209 675+209", "19+865 907+440"),
    (1920, "275+220 504+220 734+220 963+220", "275+907 1205+440"),
  )

  tab = open_link(2027, device: Device { width, height: 800 })
  tiles = tab.bounding_boxes(css(".tile"))
  expect spans(tiles.filter(tile => tile.y == tiles[0].y)) == top_row
  boxes = tab.bounding_boxes(css(".scene, .ledger"))
  expect spans(boxes) == picture_and_shelves
  expect (boxes[0].y == boxes[1].y) == (width >= 1280)

  // Each shelf's label is beside it.
  label = tab.bounding_boxes(css(".shelf h4"))[0]
  expect label.x + label.width <= tab.bounding_box(css(".find[data-part=rope]")).x
}
