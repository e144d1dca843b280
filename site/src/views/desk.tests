import test_tabs { BrowserTab, open_tab }
import ../helpers { lines, standings, start_with, turn_to }

with test_tabs

const a = "dil-e naa-daaN tu-jhe hu-aa kyaa hai"
const b = "aakhir is dard ki dawa kya hai"
const c = "ham haiN mushtaaq aur vo bezaar"

fn clear(tab: BrowserTab, field: Str) {
  tab.press_in(field, "ctrl+a")
  tab.press("backspace")
}

test "Ctrl+Z brings deleted words back to their own line, and to no other" {
  tab = open_tab("/")
  start_with(tab, [a, b])
  tab.type("Your line", "kuchh aur baat")
  clear(tab, "Your line")
  tab.press("ctrl+z")
  expect lines(tab) == [a, b, "kuchh aur baat"]

  clear(tab, "Your line")
  tab.click(each("Line 1", "Remove this line"))
  tab.press_in("Your line", "ctrl+z")
  for _ in 0..2 {
    expect lines(tab)[..2] == [a, b] and standings(tab)[..2] == ["Accepted", "Accepted"]
    tab.reload()
  }
}

test "Ctrl+Z doesn't put one poem's title in another's" {
  tab = open_tab("/")
  start_with(tab, [a])
  tab.type("Title", "Dil")
  tab.click("Start a poem")
  tab.type("Title", "Draft")
  clear(tab, "Title")
  turn_to(tab, "Dil")
  tab.click("Title")
  tab.press("ctrl+z")
  expect tab.value("Title") == "Dil"
}

test "Ctrl+Z doesn't join a line to one that was pasted over it" {
  tab = open_tab("/")
  start_with(tab, [a])
  tab.click("Line 1")
  tab.press("ctrl+a")
  tab.paste("Your line", "{b}\n{c}")
  tab.press("ctrl+z")
  expect lines(tab) == [b, c, ""]
}
