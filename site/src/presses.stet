// A button can move the page, so the second half of a double click may land where nobody aimed.
// Such a stray press is stopped here, before any control hears of it.
import browser

const soon = 500ms
const near = 10.0

// The place is in the window's pixels.
data Press { button: Element?, x: F64, y: F64, is_on_chart: Bool, is_stray: Bool }

// The time is when it was let go, since that's when a button acts.
data ButtonPress { button: Element, x: F64, y: F64, time: MonotonicTime }

var latest = Press { button: none, x: 0.0, y: 0.0, is_on_chart: false, is_stray: false }
var recent = List<ButtonPress>()

pub fn stop_strays() {
  window.on_pointerdown(event => begin(event), capture: true)
  window.on_pointerup(event => finish(event), capture: true)
  window.on_click(event => click(event), capture: true)

  // A finger would still scroll the panel.
  window.on_touchstart(event => stop_if_stray(event), capture: true, passive: false)
}

fn button_under(event: Event) -> Element? { event.target_element?.closest("button") }

fn begin(event: browser.PointerEvent) {
  (x, y, button) = (event.client_x, event.client_y, button_under(event))
  now = Clock.monotonic()
  @recent.retain(earlier => now - earlier.time <= soon)
  nearby = @recent.filter(earlier => (x - earlier.x).hypot(y - earlier.y) <= near)
  is_stray = nearby.any(earlier => not earlier.button.is_same_node(button))
  is_on_chart = event.target_element?.closest("figure svg") is not none
  @latest = Press { button, x, y, is_on_chart, is_stray }
  stop_if_stray(event)
}

// A phone may give the click to a button that the finger just missed.
fn finish(event: Event) {
  if @latest.is_stray { return }
  button = (@latest.button else button_under(event)) else return
  @recent.push(ButtonPress { button, x: @latest.x, y: @latest.y, time: Clock.monotonic() })
}

fn click(event: browser.PointerEvent) {
  is_by_key = event.detail == 0
  if is_by_key { return }

  // The page may move as a chart is let go, and a tap's click goes to whatever is there by then.
  if @latest.is_on_chart { @latest.is_stray = true }
  finish(event)
  stop_if_stray(event)
}

fn stop_if_stray(event: Event) {
  if not @latest.is_stray { return }
  event.prevent_default()
  event.stop_immediate_propagation()
}
