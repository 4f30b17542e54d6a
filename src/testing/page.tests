// Reads what a page shows.
import test_tabs { BrowserTab, css }

pub fn text_of(tab: BrowserTab, selector: Str) -> Text { tab.texts(css(selector)).join("|") }
pub fn says(tab: BrowserTab, text: Str) -> Bool { tab.has_text(css("body"), text) }
pub fn spare(tab: BrowserTab) -> Text { text_of(tab, ".gauge .headline") }
pub fn next_step(tab: BrowserTab) -> Text { text_of(tab, ".next :is(h2, strong, .reason)") }
