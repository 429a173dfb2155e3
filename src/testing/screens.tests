// Reading back what a screen shows.
import test_tabs { BrowserTab, css }

pub fn shown_order(tab: BrowserTab) -> List<Text> { tab.texts(css(".queue .find-name")) }
pub fn shown_verdicts(tab: BrowserTab) -> List<Text> { tab.texts(css(".chart .verdict")) }
pub fn shown_dates(tab: BrowserTab) -> List<Text> { tab.texts(css(".chart .dates")) }

// Saved, on course, too late and lost.
pub fn shown_tally(tab: BrowserTab) -> Text { tab.texts(css(".stats .figure")).join(" ") }

pub fn shown_list(tab: BrowserTab) -> List<Text> { tab.texts(css(".must-save .find-name")) }

pub fn standings(tab: BrowserTab) -> List<Text> { tab.texts(css(".must-save .standing")) }

pub const is_kept = "The best order saves it"
pub const gives_way = "Gives way to finds above it"
pub const is_hopeless = "No order can save it"

// The names that a card or a form gives as rescued, and as given up. `part` is its CSS selector.
pub fn named_on(tab: BrowserTab, part: Str) -> (List<Text>, List<Text>) {
  (tab.texts(css("{part} .gained dd")), tab.texts(css("{part} .given-up dd")))
}
