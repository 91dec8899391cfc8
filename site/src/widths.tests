// The tiles in the windows where they have the least room. test/fit.mjs tries every width.
import test_tabs { BoundingBox, BrowserTab, css }
import ./narrow { is_inside }
import ./playing { Device, choose, open_link, parts_in, rope_trap, shapes_in, spend_night, text_of }

with test_tabs

// The tiles whose name or shapes stick out, or overlap each other or any "secret".
fn misfits(tab: BrowserTab) -> List<Text> {
  parts = parts_in(tab, ".tile").words().list()
  expect parts.size == 8
  secrets = tab.bounding_boxes(css(".secret"))
  var found = List<Text>()
  for part in parts {
    tile = ".tile[data-part={part}]"
    marks = tab.bounding_boxes(css("{tile} > b, {tile} .token"))
    for at, mark in marks {
      is_clear = not (marks[..at] + secrets).any(other => other.overlaps(mark))
      if not is_clear or not is_inside(mark, tab.bounding_box(css(tile))) { found.push(part) }
    }
  }

  found
}

test "the first night's tiles fit just above each change of layout" {
  set_time_limit(120s)
  (width, height) = each((1200, 800), (721, 800), (737, 800), (1181, 800), (1208, 800), (736, 414))
  tab = open_link(2027, device: Device { width, height })
  expect misfits(tab) == []
  expect shapes_in(tab, ".tile[data-part=rope] ") == "hare adder"
  expect shapes_in(tab, ".tile[data-part=log] ") == "seal mare"
  expect shapes_in(tab, ".tile[data-part=honey] ") == "seal adder"
  expect shapes_in(tab, ".tile[data-part=gate] ") == "falcon mare"
  for part in ["linen", "stones", "herring", "drawstring"] {
    expect text_of(tab, "#flaws-{part}, #owner-{part}") == "untried | secret"
  }
}

test "on a tablet, a ringed shape doesn't cover its part's name" {
  set_time_limit(120s)
  tab = open_link(1, device: Device { width: 1194, height: 834 })
  spend_night(tab, rope_trap, "Hare")
  expect text_of(tab, "h2 small") == "Frigg’s Fen"
  expect misfits(tab) == []
  expect text_of(tab, ".tile[data-part=rope] > b") == "Bast rope"
  expect not tab.overflows_horizontally(css(".tile[data-part=rope] > b"))
  expect shapes_in(tab, ".tile[data-part=rope] .token.seen ") == "hare"
  expect shapes_in(tab, ".tile[data-part=rope] .token:not(.seen) ") == "adder"
}

test "the tiles fit as the window narrows, and what was picked stays picked" {
  set_time_limit(120s)
  tab = open_link(2027, device: Device { width: 1280, height: 800 })
  choose(tab, ["linen twine", "driftwood log", "Mare"])
  for width in [1280, 1200, 730] {
    tab.resize(width, 800)
    expect misfits(tab) == []
    expect text_of(tab, "[aria-pressed=true] > b") == "Linen twine | Driftwood log | Mare"
    expect text_of(tab, ".remaining") == "Time for 3 more traps tonight"
  }
}

// A box's left edge and its width, which don't depend on the typeface.
fn spans(boxes: [BoundingBox]) -> Text {
  boxes.map(box => "{box.x.round()}+{box.width.round()}").join(" ")
}

test "where the tiles have room, the first night keeps its columns" {
  set_time_limit(120s)
  (width, top_row, picture_and_shelves) = each(
    (360, "10+166 184+166", "10+341 10+341"),
    (390, "10+181 199+181", "10+371 10+371"),
    (800, "16+185 210+185 405+185 599+185", "16+768 16+768"),
    (1024, "19+239 268+239 517+239 766+239", "19+986 19+440"),
    (1280, "19+188 216+188 414+188 611+188", "19+779 821+440"),
    (1366, "19+209 238+209 457+209 675+209", "19+865 907+440"),
    (1920, "275+220 504+220 734+220 963+220", "275+907 1205+440"),
  )

  tab = open_link(2027, device: Device { width, height: 800 })
  tiles = tab.bounding_boxes(css(".tile"))
  expect spans(tiles.filter(tile => tile.y == tiles[0].y)) == top_row
  boxes = tab.bounding_boxes(css(".scene, .ledger"))
  expect spans(boxes) == picture_and_shelves
  expect (boxes[0].y == boxes[1].y) == (width >= 1280)

  // Each shelf's label is beside it.
  label = tab.bounding_boxes(css(".shelf h4"))[0]
  expect label.x + label.width <= tab.bounding_box(css(".find[data-part=rope]")).x
}
