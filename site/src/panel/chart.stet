// What the two charts share: their frame, and six seconds running from left to right.
import page
import ../game/attempt { release_tick, splash_tick }
import ../game/cups { ballast_tick }
import ../rules/plan { tick_count, ticks_per_second }
import ../session

// These are in the units of the SVG, where a tick is 1 wide.
pub const width = 400
pub const height = 156
pub const left = 30
pub const top = 18
pub const bottom = 138

pub fn x_of(tick: Int) -> Int { left + tick }

// The pointers that are down on either chart, by their ids.
var holders = Set<Int>()

pub live is_held = @holders.size > 0

// The panel's height in pixels, which it keeps while a chart is held.
pub var panel_height = 0.0

pub fn hold(event: PointerEvent) {
  if event.button != 0 { return }
  @panel_height = page.rect("aside")?.height else panic("a chart is in the panel")
  @holders.add(event.id)
}

pub fn let_go(event: PointerEvent) { @holders.swap_remove(event.id) }

pub view Timeline() {
  <rect class="plot" x={left} y={top} width={tick_count} height={bottom - top}/>
  for second in 0..=tick_count / ticks_per_second {
    <text x={x_of(second * ticks_per_second)} y={bottom + 14} text-anchor="middle">
      "{second}s"
    </text>
  }
  <Milestone tick={release_tick} label="let go"/>
  <Milestone tick={splash_tick(session.cup)} label="meets the oil"/>
  if session.cup.ballast() > 0.0 { <Milestone tick={ballast_tick} label="weights land"/> }
}

view Milestone(tick: Int, label: Str) {
  <line class="milestone" x1={x_of(tick)} x2={x_of(tick)} y1={top - 3} y2={bottom}/>
  <text x={x_of(tick)} y={top - 7} text-anchor="middle">{label}</text>
}

pub view Gridline(y: F64, label: Str) {
  <line class="grid" x1={left} x2={x_of(tick_count)} y1={y} y2={y}/>
  <text x={left - 5} y={y + 3.5} text-anchor="end">{label}</text>
}

pub view Playhead() {
  live x = x_of(session.playhead)

  <line class="playhead" x1={@x} x2={@x} y1={top} y2={bottom}/>
}
