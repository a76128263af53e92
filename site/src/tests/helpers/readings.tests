// Reading what the panel and the words over the scene show.
import test_tabs { BrowserTab, css }

// ## The charts

pub fn number_in(tab: BrowserTab, selector: Str, name: Str) -> Int {
  tab.attribute(css(selector), name)?.to_int() else panic("{selector} has no {name}")
}

pub fn bars_shown(tab: BrowserTab) -> List<Int> {
  List.filled_by(36, slot => number_in(tab, ".bar[x='{31 + slot * 10}']", "height") / 6)
}

pub fn playhead(tab: BrowserTab) -> Int { number_in(tab, "#drawing .playhead", "x1") - 30 }

// Both charts' playheads, which have to agree.
pub fn moment_shown(tab: BrowserTab) -> Int {
  expect number_in(tab, "#force .playhead", "x1") - 30 == playhead(tab)
  playhead(tab)
}

// The force and the height that the chart shows in full.
pub fn lines_shown(tab: BrowserTab) -> List<Text?> {
  if tab.count(css("polyline.weight")) == 0 { return [] }
  [tab.attribute(css("polyline.weight"), "points"), tab.attribute(css("polyline.height"), "points")]
}

// ## The cups and the rows

pub fn stars_shown(tab: BrowserTab) -> List<Int> {
  tab.texts(css("[role=tab] .stars")).map(stars => stars.replace("☆", "").char_count())
}

pub fn best_shown(tab: BrowserTab) -> List<Text> { tab.texts(css("#best")) }

// The rows from the top down, each as its number, result, peak and charge.
pub fn rows_shown(tab: BrowserTab) -> List<Text> {
  tab.texts(css(".tries td")).chunks(5).map(row => row[..4].join(" | "))
}

pub fn marked_rows(tab: BrowserTab) -> List<Text> {
  tab.texts(css(".tries tr:has([aria-current=true]) td:first-child"))
}

// ## The scene

// What the scene says: the battery, what's going on, and any verdict.
pub fn captions(tab: BrowserTab) -> List<Text> { tab.texts(css(".charge b, .activity, .verdict")) }

pub fn is_replaying(tab: BrowserTab) -> Bool { captions(tab)[1].starts_with("Replaying") }

// The time, the force, the magnet, the height, the beads that bear weight and the battery.
pub fn readout(tab: BrowserTab) -> Text {
  (tab.texts(css("#readout dd")) + tab.texts(css(".charge b"))).join(" | ")
}

pub const stirred_words =
  "You stirred the bath, so this try doesn't count. Drop again to test the drawing."
