// Helpers that read the page back, for the page tests.
import test_tabs { BrowserTab, css }

pub fn titles(tab: BrowserTab) -> List<Text> { tab.texts(css(".poster .title")) }
pub fn canceled_titles(tab: BrowserTab) -> List<Text> { tab.texts(css(".poster .canceled .title")) }

// The price of a ticket, and the refund on it.
pub fn ticket(tab: BrowserTab) -> List<Text> { tab.texts(css(".poster dd")) }

pub fn in_the_ring(tab: BrowserTab) -> Text {
  tab.attribute(css(".ring .tent"), "aria-label") else ""
}
