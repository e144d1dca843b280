import test_tabs { BrowserTab, css }

pub fn headline(tab: BrowserTab) -> Text { tab.texts(css(".headline h2")).join(" | ") }

// How each line of the poem stands.
pub fn standings(tab: BrowserTab) -> List<Text> { tab.texts(css(".standing")) }

// The meters that the poem may be in.
pub fn meters(tab: BrowserTab) -> List<Text> { tab.texts(css(".carried strong")) }

pub fn lines(tab: BrowserTab) -> List<Text> { tab.texts(css(".lines .verse")) }
