// What the two charts share: their frame, six seconds running from left to right, and the pointers
// that are down on them.
import page
import ../game/attempt { release_tick, splash_tick }
import ../game/cups { ballast_tick }
import ../presses
import ../rules/plan { tick_count, ticks_per_second }
import ../session

// These are in the units of the SVG, where a tick is 1 wide.
const width = 400
const height = 156
pub const left = 30
pub const top = 18
pub const bottom = 138

pub fn x_of(tick: Int) -> Int { left + tick }

// A place on a chart, in those units, from the bottom left corner of its plot.
pub data Point { across: F64, up: F64 }

// A pointer's latest move. As it's pressed, both ends are the same.
pub data Stroke { from: Point, to: Point }

// What a chart does about a pointer that presses on it. It may follow that as well as any that are
// down already, follow it in their place, or pay it no heed.
pub type Following = every_pointer | latest_pointer | no_pointer

// A pointer that's down on the chart that has this id, and where it has got to.
data Grip { chart: Literal, at: Point, is_followed: Bool }

// These are by the pointers' ids.
var grips = Map<Int, Grip>()

pub live is_held = @grips.size > 0

// The panel's height in pixels, which it keeps while a chart is held.
pub var panel_height = 0.0

fn point_under(event: PointerEvent) -> Point {
  scale = F64(width) / max(event.width, 1.0)
  Point { across: event.x * scale - F64(left), up: F64(bottom) - event.y * scale }
}

pub view Chart(id: Literal, follows: Following, on.stroke: Stroke, children: view(), ...svg) {
  fn press(event: PointerEvent) {
    if event.button != 0 { return }
    presses.note_on_chart()
    @panel_height = page.rect("aside")?.height else panic("a chart is in the panel")
    if follows == :latest_pointer {
      for _, edit earlier in @grips {
        if earlier.chart == id { earlier.is_followed = false }
      }
    }

    @grips[event.id] = Grip {
      chart: id,
      at: point_under(event),
      is_followed: follows != :no_pointer,
    }

    drag(event)
  }

  fn drag(event: PointerEvent) {
    grip = @grips.get(event.id) else return
    if grip.chart != id or not grip.is_followed { return }
    stroke = Stroke { from: grip.at, to: point_under(event) }
    @grips[event.id] = Grip { ..grip, at: stroke.to }
    on.stroke(stroke)
  }

  <svg
    id={id}
    viewBox="0 0 {width} {height}"
    on.pointerdown={press(event)}
    on.pointermove={drag(event)}
    on.pointerup={_ = @grips.swap_remove(event.id)}
    on.pointercancel={_ = @grips.swap_remove(event.id)}
    ...
  >
    <Timeline/>
    children()
  </svg>
}

view Timeline() {
  <rect class="plot" x={left} y={top} width={tick_count} height={bottom - top}/>
  for second in 0..=tick_count / ticks_per_second {
    <text x={x_of(second * ticks_per_second)} y={bottom + 14} text-anchor="middle">
      "{second}s"
    </text>
  }
  <Milestone tick={release_tick} label="let go"/>
  <Milestone tick={splash_tick(session.cup)} label="meets the oil"/>
  if session.cup.ballast() > 0.0 { <Milestone tick={ballast_tick} label="weights land"/> }
}

view Milestone(tick: Int, label: Str) {
  <line class="milestone" x1={x_of(tick)} x2={x_of(tick)} y1={top - 3} y2={bottom}/>
  <text x={x_of(tick)} y={top - 7} text-anchor="middle">{label}</text>
}

pub view Gridline(y: F64, label: Str) {
  <line class="grid" x1={left} x2={x_of(tick_count)} y1={y} y2={y}/>
  <text x={left - 5} y={y + 3.5} text-anchor="end">{label}</text>
}

pub view Playhead() {
  live x = x_of(session.playhead)

  <line class="playhead" x1={@x} x2={@x} y1={top} y2={bottom}/>
}
