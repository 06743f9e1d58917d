// Reading the page's words and figures.
import test_tabs { BrowserTab, css }

// These are in the order that the almanac shows them.
pub type Figure = burrows | kept | planted | to_repair

// The figures that are wanted, as in "10 150 0".
pub fn figures(tab: BrowserTab, wanted: [Figure] = [:burrows, :kept, :planted]) -> Text {
  shown = tab.texts(css("dd"))
  expect shown.size == Figure.all.size
  wanted.map(figure => shown[Int(figure)]).join(" ")
}

// Its headline, and then its detail.
pub fn latest_news(tab: BrowserTab) -> List<Text> { tab.texts(css("ol li:first-child > *")) }

// The lines of a lesson's card, from top to bottom.
pub fn card(tab: BrowserTab) -> List<Text> { tab.texts(css(".lesson p, .lesson tbody tr")) }

pub fn is_paused(tab: BrowserTab) -> Bool { tab.attribute("Pause", "aria-pressed") == "true" }
