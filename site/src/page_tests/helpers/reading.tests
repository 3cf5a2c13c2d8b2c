// Reads back what the notebook and the almanac say.
import test_tabs { BrowserTab, css, wait }

// What's beside the day: a percentage, or the rings that are missing.
pub fn score(tab: BrowserTab) -> Text { tab.texts(css("h2 small")).join(" ") }

pub fn percent(tab: BrowserTab) -> Int? { score(tab).strip_suffix("% sorted")?.to_int() }

pub fn remark(tab: BrowserTab) -> Text { tab.texts(css(".remark")).join(" ") }

pub fn ledger(tab: BrowserTab) -> List<Int> {
  tab.texts(css(".ledger dd")).filter_map(text => text.replace(",", "").to_int())
}

pub fn honey_notes(tab: BrowserTab) -> List<Text> { tab.texts(css(".honey-notes dd")) }

// What the notebook says of the meadow. On a phone it has to be opened first.
pub fn plant_counts(tab: BrowserTab) -> List<Text> {
  wait(250ms)
  if not tab.is_visible("Notebook") { return tab.texts(css(".plants li")) }
  tab.click("Notebook")
  counts = tab.texts(css("dialog .plants li"))
  tab.click("Close")
  counts
}

pub const wild_counts: List<Text> = ["336 nectar plants", "224 pollen plants"]
pub const no_plants: List<Text> = ["0 nectar plants", "0 pollen plants"]

pub fn jars(tab: BrowserTab) -> List<Text> { tab.texts(css(".jars b, .jars small")) }

pub fn date(tab: BrowserTab) -> Text { tab.texts(css("#date")).join(" ") }

pub const empty_jars: List<Text> = ["0 full jars", "0 of 200 in the next"]
