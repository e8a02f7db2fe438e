import test_tabs { BoundingBox, BrowserTab, css, open_blank_tab, wait }
import ../playing { is_your_turn, wait_for_pause }

with test_tabs

// A game on a touch screen of this size, at your first turn after the serve.
fn rally_on_screen(width: Int, height: Int) -> BrowserTab {
  tab = open_blank_tab()
  tab.add_touch_screen()
  tab.resize(width, height)
  tab.visit("/")
  tab.set_frame_rate(5)
  tab.tap("Play Mabel")
  wait(1s)
  tab.press("space")
  wait_for_pause(tab)
  expect is_your_turn(tab)
  tab
}

// Half a pixel is allowed for rounding.
fn is_inside(inner: BoundingBox, outer: BoundingBox) -> Bool {
  inner.x >= outer.x - 0.5
    and inner.y >= outer.y - 0.5
    and inner.x + inner.width <= outer.x + outer.width + 0.5
    and inner.y + inner.height <= outer.y + outer.height + 0.5
}

fn expect_court_beside_controls(tab: BrowserTab, width: Int, height: Int) {
  screen = BoundingBox { x: 0.0, y: 0.0, width: F64(width), height: F64(height) }
  court = tab.bounding_box(css("#court"))
  expect court.x + court.width <= tab.bounding_box(css(".controls")).x
  expect tab.count(css(".kinds button")) == 6
  for part in ["#court", ".kinds button", ".strength", ".odds li", ".hit"] {
    for box in tab.bounding_boxes(css(part)) { expect is_inside(box, screen) }
  }

  for box in tab.bounding_boxes(css(".tally > *")) { expect is_inside(box, court) }
  expect not tab.overflows_horizontally(css("html, .panel, .kinds button"))
}

test "on a small phone on its side, a large court and the controls are all in sight" {
  set_time_limit(2m)
  (width, height) = each((640, 360), (568, 320), (667, 375))
  tab = rally_on_screen(width, height)
  expect_court_beside_controls(tab, width, height)
  expect tab.bounding_box(css("#court")).width >= F64(width) / 2.0
}

test "so they are on any screen that's wider than it's tall, from the smallest phone's up" {
  set_time_limit(3m)
  tab = rally_on_screen(1280, 800)
  for width in [480, 568, 600, 640, 641, 740, 844, 1024, 1366] {
    for height in [320, 360, 414, 479, 576, 577, 593, 599, 639, 672, 673, 768] {
      if width <= height { continue }
      tab.resize(width, height)
      expect_court_beside_controls(tab, width, height)
    }
  }
}
