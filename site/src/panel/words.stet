// How figures and verdicts are put to the player.
import ../game/logbook { Entry }
import ../rules/plan { ticks_per_second }
import ../rules/trace { Verdict }

pub fn as_seconds(tick: Int) -> Text { "{(F64(tick) / F64(ticks_per_second)).to_fixed(1)} s" }

pub fn as_multiple(force: Int) -> Text { "{(F64(force) / 100.0).to_fixed(2)}×" }

pub table headline(verdict: Verdict) -> Str {
  :caught    => "Caught"
  :shattered => "Shattered"
  :bottomed  => "Hit bottom"
}

pub fn explanation(entry: Entry) -> Text {
  (time, peak) = (as_seconds(entry.trace.samples.size), as_multiple(entry.trace.peak()))
  match entry.verdict {
    :caught => "Not a drop spilled, for {entry.spent.with_commas()} units of charge."
    :shattered =>
      "Too stiff. At {time} the cup felt {peak} its weight. Ease off there, or brake sooner."
    :bottomed if entry.spent == entry.cup.battery =>
      "The battery ran flat, and the columns melted. Spend less before the oil."
    :bottomed => "Too soft. The platform struck the stops at {time}. Draw a stronger magnet."
  }
}
