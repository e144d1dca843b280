import test_tabs { BrowserTab, css }

pub fn headline(tab: BrowserTab) -> Text { tab.texts(css(".headline h2")).join(" | ") }

// How each line of the poem stands.
pub fn standings(tab: BrowserTab) -> List<Text> { tab.texts(css(".standing")) }

// The meters that the poem may be in.
pub fn meters(tab: BrowserTab) -> List<Text> { tab.texts(css(".carried strong")) }

pub fn lines(tab: BrowserTab) -> List<Text> { tab.texts(css(".lines .verse")) }

pub fn add_meter(tab: BrowserTab, name: Str, notation: Str) {
  tab.click("Add a meter")
  tab.type("Name", name)
  tab.type("Pattern", notation)
  tab.click("Save meter")
}

// What the other tab has saved is in this one's storage too, but the news hasn't yet come.
pub fn fall_behind(tab: BrowserTab, other: BrowserTab) {
  tab.store(:local, "notebook", other.stored(:local, "notebook"), is_heard: false)
}
