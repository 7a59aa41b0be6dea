import test_tabs { BrowserTab, css }

// The text of whatever a selector finds.
pub fn text(tab: BrowserTab, selector: Str) -> Text { tab.texts(css(selector)).join(" | ") }

// What the drums of the water card show.
pub fn water_reading(tab: BrowserTab) -> Text { text(tab, ".water .odometer").replace(" ", "") }
