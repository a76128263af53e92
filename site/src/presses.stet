// A button can move the page, so the second half of a double click may land where nobody aimed.
// Such a stray press is stopped here, before any control hears of it.
import browser

const soon = 500ms
const near = 10.0

// A press is stray if it comes soon after one on a button, and near it, but misses that button.
// Any other is plain, unless a chart has taken it.
type Kind = plain | stray | on_chart

// The place is in the window's pixels.
data Press { kind: Kind, button: Element?, x: F64, y: F64 }

// The time is when it was let go, since that's when a button acts.
data ButtonPress { button: Element, x: F64, y: F64, time: MonotonicTime }

var latest = Press { kind: :plain, button: none, x: 0.0, y: 0.0 }
var recent = List<ButtonPress>()

pub fn stop_strays() {
  window.on_pointerdown(event => begin(event), capture: true)
  window.on_pointerup(event => finish(event), capture: true)
  window.on_click(event => click(event), capture: true)

  // A finger would still scroll the panel.
  window.on_touchstart(event => stop_if_stray(event), capture: true, passive: false)
}

// The page may move as a chart is let go, and a tap's click goes to whatever is there by then. So
// a chart says when it has taken a press, and that press clicks nothing.
pub fn note_on_chart() { @latest.kind = :on_chart }

fn button_under(event: Event) -> Element? { event.target_element?.closest("button") }

fn begin(event: browser.PointerEvent) {
  (x, y, button) = (event.client_x, event.client_y, button_under(event))
  now = Clock.monotonic()
  @recent.retain(earlier => now - earlier.time <= soon)
  nearby = @recent.filter(earlier => (x - earlier.x).hypot(y - earlier.y) <= near)
  is_stray = nearby.any(earlier => not earlier.button.is_same_node(button))
  @latest = Press { kind: if is_stray { :stray } else { :plain }, button, x, y }
  stop_if_stray(event)
}

fn finish(event: Event) {
  if @latest.kind == :plain { remember(@latest.button else button_under(event)) }
}

fn click(event: browser.PointerEvent) {
  is_by_key = event.detail == 0
  if is_by_key { return }
  if @latest.kind != :plain {
    stop(event)
  } else if @latest.button is none {
    // A phone may give the click to a button that the finger just missed.
    remember(button_under(event))
  }
}

fn remember(pressed: Element?) {
  button = pressed else return
  @recent.push(ButtonPress { button, x: @latest.x, y: @latest.y, time: Clock.monotonic() })
}

fn stop_if_stray(event: Event) {
  if @latest.kind == :stray { stop(event) }
}

fn stop(event: Event) {
  event.prevent_default()
  event.stop_immediate_propagation()
}
