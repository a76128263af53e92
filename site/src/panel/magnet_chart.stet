// The chart on which the player draws the magnet's strength.
import ../rules/battery { full_strength }
import ../rules/plan { Mark, Slot, slot_count, ticks_per_slot }
import ../session
import ./chart { Chart, Gridline, Playhead, Point, Stroke, x_of }
import ./words { as_seconds }

const notch = (chart.bottom - chart.top) / full_strength

fn y_of(strength: Int) -> Int { chart.bottom - strength * notch }

fn mark_at(point: Point) -> Mark {
  Mark {
    slot: (point.across / F64(ticks_per_slot)).to_int_clamped(0, slot_count - 1),
    strength: (point.up / F64(notch)).round().to_int_clamped(0, full_strength),
  }
}

pub view MagnetChart() {
  var cursor: Slot = 0
  live flat_at = session.drawing.runs_flat_at(session.cup.battery)

  fn draw(stroke: Stroke) {
    mark = mark_at(stroke.to)
    session.draw(mark_at(stroke.from), mark)
    @cursor = mark.slot
  }

  fn nudge(change: Int) {
    mark = Mark {
      slot: @cursor,
      strength: (session.drawing.strengths[@cursor] + change).clamp(0, full_strength),
    }

    session.draw(mark, mark)
  }

  <figure>
    <figcaption>
      <h2 class="magnet">"Draw the magnet's strength"</h2>
      <span id="cost" class.danger={@flat_at is not none}>
        if @flat_at is some(tick) {
          "Runs flat at {as_seconds(tick)}"
        } else {
          "Costs {session.drawing.cost().with_commas()} of {session.cup.battery.with_commas()}"
        }
      </span>
    </figcaption>
    <Chart
      id="drawing"
      follows={:every_pointer}
      tabindex="0"
      role="slider"
      aria-label="The magnet's strength. Left and Right choose a time, and Up and Down change it."
      aria-valuemax={full_strength}
      aria-valuenow={session.drawing.strengths[@cursor]}
      aria-valuetext="{session.drawing.strengths[@cursor]} at {as_seconds(@cursor * ticks_per_slot)}"
      on.stroke={draw(value)}
      on.keydown.left.prevent={@cursor = max(@cursor - 1, 0)}
      on.keydown.right.prevent={@cursor = min(@cursor + 1, slot_count - 1)}
      on.keydown.up.prevent={nudge(1)}
      on.keydown.down.prevent={nudge(-1)}
    >
      for strength in [0, 5, 10, 15, 20] { <Gridline y={F64(y_of(strength))} label="{strength}"/> }
      <rect
        class="cursor"
        x={x_of(@cursor * ticks_per_slot)}
        y={chart.top}
        width={ticks_per_slot}
        height={chart.bottom - chart.top}
      />
      <Bars flat_at={@flat_at}/>
      <Outlines/>
      <Playhead/>
    </Chart>
  </figure>
}

view Bars(flat_at: Int?) {
  live playing = session.playhead / ticks_per_slot

  for slot, strength in session.drawing.strengths key slot {
    <Bar
      class="bar"
      class.playing={slot == @playing}
      class.unpaid={flat_at is some(tick) and slot >= tick / ticks_per_slot}
      slot={slot}
      strength={strength}
    />
  }
}

// The bars of the row that's being replayed, wherever the player's differ.
view Outlines() {
  live played = session.replay?.row.plan

  plan = @played else return

  for slot, strength in plan.strengths key slot {
    if strength == session.drawing.strengths[slot] { continue }
    <Bar class="outline" slot={slot} strength={strength}/>
  }
}

view Bar(slot: Int, strength: Int, ...rect) {
  <rect
    x={x_of(slot * ticks_per_slot) + 1}
    y={y_of(strength)}
    width={ticks_per_slot - 2}
    height={strength * notch + 1}
    rx="1.5"
    ...
  />
}
