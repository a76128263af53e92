// The force on the cup in the latest try, or in one that's been brought back, over the fading
// traces of the last few. During a replay, it's also the slider that chooses the moment.
import ../rules/bath
import ../rules/plan { tick_count }
import ../rules/trace { Sample, Trace }
import ../session
import ./chart { Chart, Gridline, Playhead, x_of }
import ./words { as_multiple }

const greatest_force = 300
const faded_traces = 5

fn y_at(share: F64) -> F64 {
  F64(chart.bottom) - share.clamp(0.0, 1.0) * F64(chart.bottom - chart.top)
}

fn y_of_force(force: Int) -> F64 { y_at(F64(force) / F64(greatest_force)) }

fn y_of_height(height: Int) -> F64 {
  y_at(F64(height - bath.stop_height) / F64(bath.top_height - bath.stop_height))
}

fn points(samples: [Sample], y_of: fn(Sample) -> F64) -> Text {
  List
    .filled_by(samples.size, tick => "{x_of(tick + 1)},{y_of(samples[tick]).to_fixed(1)}")
    .join(" ")
}

pub view ForceChart() {
  live last_moment = session.replay?.last_moment()
  live limit_y = y_of_force(session.cup.limit)
  live recent = session.tries[max(session.tries.size - faded_traces, 0)..].list()

  <figure>
    <figcaption>
      <h2 class="weight">"Force on the cup " <span class="height">"and its height"</span></h2>
      <span id="limit">"Breaks over {as_multiple(session.cup.limit)}"</span>
    </figcaption>
    <Chart
      id="force"
      follows={if session.is_replaying { :latest_pointer } else { :no_pointer }}
      tabindex={if session.is_replaying { some(0) } else { none }}
      role={if session.is_replaying { "slider" } else { "img" }}
      aria-label="The force on the cup over time, in multiples of its weight"
      aria-valuemax={@last_moment}
      aria-valuenow={session.readout?.moment}
      aria-valuetext={session.readout.map(words.spoken)}
      on.stroke={session.go_to(value.to.across.round().to_int_clamped())}
      on.keydown.left.prevent={session.go_by(-1)}
      on.keydown.right.prevent={session.go_by(1)}
      on.keydown.home.prevent={session.go_to(0)}
      on.keydown.end.prevent={session.go_to(tick_count)}
    >
      <rect
        class="breaking"
        x={chart.left}
        y={chart.top}
        width={tick_count}
        height={@limit_y - F64(chart.top)}
      />
      for multiple in 0..=greatest_force / 100 {
        <Gridline y={y_of_force(multiple * 100)} label="{multiple}×"/>
      }
      for entry in @recent {
        <polyline
          class="faded {entry.verdict.name}"
          points={points(entry.trace.samples, sample => y_of_force(sample.force))}
        />
      }
      if session.shown_row is some(entry) {
        <Lines trace={entry.trace}/>
        if session.is_replaying { <Playhead/> }
      } else if session.world.attempt.kind != :rehearsal {
        <Lines trace={session.world.attempt.trace}/>
        <Playhead/>
      } else if @recent.last() is some(entry) {
        <Lines trace={entry.trace}/>
      }
    </Chart>
  </figure>
}

view Lines(trace: Trace) {
  <polyline class="height" points={points(trace.samples, sample => y_of_height(sample.platform))}/>
  <polyline class="weight" points={points(trace.samples, sample => y_of_force(sample.force))}/>
  if trace.samples.last() is some(last) {
    <circle class="weight" cx={x_of(trace.samples.size)} cy={y_of_force(last.force)} r="3"/>
  }
}
