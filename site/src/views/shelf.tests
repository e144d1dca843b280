import test_tabs { BrowserTab, css, open_tab }
import ../helpers { standings, write_dil }

with test_tabs

fn ask_to_delete(tab: BrowserTab) {
  tab.click("Notebook")
  tab.click("Delete this poem")
}

test "she's asked before a poem is deleted, and can decline, or undo it" {
  tab = open_tab("/")
  write_dil(tab)
  ask_to_delete(tab)
  expect tab.is_visible("Delete “Dil”?")
  expect tab.has_text(css("dialog"), "can’t be brought back once the page is closed")
  if each(true, false) { tab.click("Cancel") } else { tab.press("escape") }
  expect not tab.is_visible("Delete “Dil”?")
  tab.reload()
  expect tab.value("Title") == "Dil" and standings(tab) == ["Accepted", "Accepted", "Empty"]

  ask_to_delete(tab)
  tab.click("Delete")
  expect tab.value("Title") == "Iqbal: Beyond the stars"
  tab.click("Undo")
  expect tab.value("Title") == "Dil" and standings(tab) == ["Accepted", "Accepted", "Empty"]
}
