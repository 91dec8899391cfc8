// The narrowest window that the page is meant for.
import test_tabs { BoundingBox, BrowserTab, css, role }
import ./playing { Device, first_net, imagine, open_link }

with test_tabs

const screen = BoundingBox { x: 0.0, y: 0.0, width: 320.0, height: 700.0 }

fn imagine_first_net() -> BrowserTab {
  tab = open_link(2027, device: Device { width: 320, height: 700, has_touch: true })
  imagine(tab, first_net)
  tab.scroll_by(css(".bench"), 0.0, -5000.0)
  tab
}

pub fn is_inside(inner: BoundingBox, outer: BoundingBox) -> Bool {
  outer.x <= inner.x <= outer.x + outer.width - inner.width
    and outer.y <= inner.y <= outer.y + outer.height - inner.height
}

test "at 320 pixels all nine nights are whole, and so are the words of the first and the last" {
  set_time_limit(120s)
  tab = imagine_first_net()
  expect not tab.overflows_horizontally(css("html"))
  nights = tab.bounding_boxes(css(".trail li"))
  expect nights.size == 9 and nights.all(night => is_inside(night, screen))
  for night in ["#night-0", "#night-8"] {
    tab.tap(css(night))
    expect is_inside(tab.bounding_box(role(:tooltip)), screen)
    expect not tab.overflows_horizontally(css(".floating-panel"))
  }
}

test "at 320 pixels a part's name and shapes are whole and apart, on its tile and on the shelf" {
  set_time_limit(120s)
  tab = imagine_first_net()
  (card, name) = each((".tile[data-part=log]", "b"), (".find[data-part=log]", "small"))
  marks = tab.bounding_boxes(css("{card} > {name}, {card} .token"))
  expect marks.size == 3 and not tab.overflows_horizontally(css(card))
  for at, mark in marks {
    expect is_inside(mark, tab.bounding_box(css(card)))
    expect not marks[..at].any(other => other.overlaps(mark))
  }
}
