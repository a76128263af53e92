// Reading what the panel and the words over the scene show.
import test_tabs { BrowserTab, css }

pub fn number_in(tab: BrowserTab, selector: Str, name: Str) -> Int {
  tab.attribute(css(selector), name)?.to_int() else panic("{selector} has no {name}")
}

pub fn bars_shown(tab: BrowserTab) -> List<Int> {
  List.filled_by(36, slot => number_in(tab, ".bar[x='{31 + slot * 10}']", "height") / 6)
}

pub fn playhead(tab: BrowserTab) -> Int { number_in(tab, "#drawing .playhead", "x1") - 30 }

pub fn stars_shown(tab: BrowserTab) -> List<Int> {
  tab.texts(css("[role=tab] .stars")).map(stars => stars.replace("☆", "").char_count())
}

pub fn best_shown(tab: BrowserTab) -> List<Text> { tab.texts(css("#best")) }
