// How figures and verdicts are put to the player.
import ../game/cups { Cup }
import ../game/logbook { Entry }
import ../game/replay { Readout }
import ../rules/bath
import ../rules/plan { ticks_per_second }
import ../rules/trace { Verdict }

pub fn as_seconds(tick: Int, places: Int = 1) -> Text {
  "{(F64(tick) / F64(ticks_per_second)).to_fixed(places)} s"
}

pub fn as_multiple(force: Int) -> Text { "{(F64(force) / 100.0).to_fixed(2)}×" }

pub fn as_stars(count: Int) -> Text { "★".repeat(count) + "☆".repeat(3 - count) }

// Each figure of a replay's readout, after its label.
pub fn figures(readout: Readout) -> List<(Text, Text)> {
  [
    ("Time", as_seconds(readout.moment, places: 2)),
    ("Force", as_multiple(readout.force)),
    ("Magnet", "{readout.strength}"),
    ("Above the stops", "{readout.height / 10}.{readout.height % 10} beads"),
    ("Bearing weight", "{readout.bearing}"),
  ]
}

pub fn spoken(readout: Readout) -> Text {
  figures(readout).map(((label, figure)) => "{label} {figure}").join(", ")
}

pub table brief(cup: Cup) -> Str {
  :canteen  => "A sturdy cup, and charge to spare."
  :willow   => "A long fall. Don't spend the battery on thin air."
  :rosebud  => "Thin china on a heavy platform. Brake early."
  :celadon  => "So light that a whisper of magnet will do."
  :imperial => "Two more weights land after four seconds."
  :kintsugi => "High, heavy, and broken once already."
}

pub table headline(verdict: Verdict) -> Str {
  :caught    => "Caught"
  :shattered => "Shattered"
  :bottomed  => "Hit bottom"
}

// This near the stops, it's the packed beads that break a cup, and a weaker magnet won't help.
fn is_near_stops(platform: Int) -> Bool { platform - bath.stop_height <= 6 * bath.diameter }

pub fn explanation(entry: Entry) -> Text {
  if entry.is_stirred and entry.kind == :tours_try { return "You stirred the bath." }
  if entry.is_stirred {
    return "You stirred the bath, so this try doesn't count. Drop again to test the drawing."
  }

  (time, peak) = (as_seconds(entry.trace.samples.size), as_multiple(entry.trace.peak()))
  match entry.verdict {
    :caught => "Not a drop spilled, for {entry.spent.with_commas()} units of charge."
    :shattered if entry.trace.samples.last() is some(last) and is_near_stops(last.platform) => "Braked too late. At {time} the cup felt {peak} its weight. Draw a stronger magnet before that."
    :shattered =>
      "Too stiff. At {time} the cup felt {peak} its weight. Ease off there, or brake sooner."
    :bottomed if entry.spent == entry.cup.battery =>
      "The battery ran flat, and the columns melted. Spend less before the oil."
    :bottomed => "Too soft. The platform struck the stops at {time}. Draw a stronger magnet."
  }
}
