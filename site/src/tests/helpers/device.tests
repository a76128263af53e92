// The browser that a test opens the page in, and its mouse or finger.
import json
import test_tabs { BoundingBox, BrowserTab, css, open_blank_tab }

pub type Tool = mouse | finger

// Without a GPU the panel works, but no try moves on. With one, there are four ticks to a frame,
// and nothing is drawn until the test looks. Even so, drawing in software makes tests slow each
// other down a great deal, so those that have a GPU set long time limits.
// `saved` is the text of the records that the browser has already.
pub fn open_page(
  width: Int = 1100,
  height: Int = 600,
  tool: Tool = :mouse,
  has_gpu: Bool = true,
  saved: Str? = none,
) -> BrowserTab {
  tab = open_blank_tab()
  if tool == :finger { tab.add_touch_screen() }
  if saved is some(text) { tab.store(:local, "records", text) }
  if has_gpu {
    tab.add_gpu()
    tab.set_gpu_drawing(false)
    tab.set_frame_rate(15)
  }

  tab.resize(width, height)
  tab.visit("/")
  tab
}

// Saved text in which Canteen has been caught for 2,160 with these bars, and Celadon with a
// steady 4.
pub fn saved_with(bars: [Int]) -> Text {
  json.fill(
    `{"least_spent":{"canteen":2160,"celadon":1440},"drawings":{"canteen":?,"celadon":?}}`,
    bars.list(),
    List.filled(36, 4),
  )
}

// In pixels, from the window's top left corner.
pub data Spot { x: F64, y: F64 }

pub fn is_within(at: Spot, box: BoundingBox) -> Bool {
  box.x <= at.x <= box.x + box.width and box.y <= at.y <= box.y + box.height
}

// Scrolls the target into sight, and finds its middle.
pub fn aim_at(tab: BrowserTab, target: Str) -> Spot {
  tab.hover(target)
  box = tab.bounding_box(target)
  Spot { x: box.x + box.width / 2.0, y: box.y + box.height / 2.0 }
}

// These go by the window, so they reach whatever has come to lie at the spot.
pub fn put_down(tab: BrowserTab, tool: Tool, at: Spot) {
  if tool == :finger {
    tab.finger_down(css("html"), at.x, at.y)
  } else {
    tab.point_at(css("html"), at.x, at.y)
    tab.pointer_down()
  }
}

pub fn slide(tab: BrowserTab, tool: Tool, to: Spot) {
  if tool == :finger {
    tab.finger_move(css("html"), to.x, to.y)
  } else {
    tab.point_at(css("html"), to.x, to.y)
  }
}

pub fn lift(tab: BrowserTab, tool: Tool) {
  if tool == :finger { tab.finger_up() } else { tab.pointer_up() }
}

pub fn press_at(tab: BrowserTab, tool: Tool, at: Spot) {
  put_down(tab, tool, at)
  lift(tab, tool)
}
