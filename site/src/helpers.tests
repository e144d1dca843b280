import test_tabs { BrowserTab, css, open_blank_tab, open_tab, role, wait }

pub fn open_with_saved(text: Str) -> BrowserTab {
  tab = open_blank_tab()
  tab.store(:local, "notebook", text)
  tab.visit("/")
  tab
}

pub fn headline(tab: BrowserTab) -> Text { tab.texts(css(".headline h2")).join(" | ") }

pub fn remarks(tab: BrowserTab) -> List<Text> { tab.texts(css(".remarks li")) }

// What the chosen line says of her answers.
pub fn given(tab: BrowserTab) -> List<Text> { tab.texts(css(".given span")) }

// How each line of the poem stands.
pub fn standings(tab: BrowserTab) -> List<Text> { tab.texts(css(".standing")) }

// The meters that the poem may be in.
pub fn meters(tab: BrowserTab) -> List<Text> { tab.texts(css(".carried strong")) }

pub fn lines(tab: BrowserTab) -> List<Text> { tab.texts(css(".lines .verse")) }

// The notices that are showing. They're then left to go, so that each is read only once.
pub fn notices(tab: BrowserTab) -> List<Text> {
  shown = tab.texts(css("[data-kind]")).map(text => text.replace(" ×", ""))
  if not shown.is_empty() { wait(6s) }
  shown
}

// The items of a menu, which is then closed again.
pub fn listed(tab: BrowserTab, menu: Str, items: Str) -> List<Text> {
  tab.click(menu)
  shown = tab.texts(css(items))
  tab.press("escape")
  shown
}

// Her poems, as the Notebook menu names them.
pub fn headings(tab: BrowserTab) -> List<Text> { listed(tab, "Notebook", "[role=menuitemradio]") }

// Turns an allowance on or off. It leaves her under Check.
pub fn switch_allowance(tab: BrowserTab, title: Str) {
  for target in ["Meters", title, role(:tab, "Check")] { tab.click(target) }
}

pub fn turn_to(tab: BrowserTab, heading: Str) {
  tab.click("Notebook")
  tab.click(role(:menuitemradio, heading))
}

pub fn add_meter(tab: BrowserTab, name: Str, notation: Str) {
  tab.click("Add a meter")
  tab.type("Name", name)
  tab.type("Pattern", notation)
  tab.click("Save meter")
}

// What the other tab has saved is in this one's storage too, but the news hasn't yet come.
pub fn fall_behind(tab: BrowserTab, other: BrowserTab) {
  tab.store(:local, "notebook", other.stored(:local, "notebook"), is_heard: false)
}

// Starts a poem with these lines accepted, and leaves her at the next, which holds the draft.
pub fn start_with(tab: BrowserTab, accepted: [Str], title: Str = "", draft: Str = "") {
  tab.click("Start a poem")
  if not title.is_empty() { tab.type("Title", title) }
  for text in accepted {
    tab.paste("Your line", text)
    tab.click("Accept this line")
  }

  if not draft.is_empty() { tab.paste("Your line", draft) }
}

// Does the same in a new tab.
pub fn open_with(accepted: [Str], title: Str = "", draft: Str = "") -> BrowserTab {
  tab = open_tab("/")
  start_with(tab, accepted, title: title, draft: draft)
  tab
}

// Teaches a word of the chosen line.
pub fn teach(tab: BrowserTab, word: Str, way: Str) {
  tab.click("Teach a word")
  tab.click(role(:menuitem, word))
  tab.type("Your way", way)
  tab.click("Save my way")
}

// What the chosen line says of its taught words.
pub fn taught(tab: BrowserTab) -> List<Text> { tab.texts(css(".taught span")) }

// Each taught word with its way. It leaves her under Check.
pub fn my_words(tab: BrowserTab) -> List<Text> {
  tab.click(role(:tab, "My words"))
  cells = tab.texts(css(".my-words .verse"))
  tab.click(role(:tab, "Check"))
  cells.chunks(2).map(pair => pair.join(" "))
}
