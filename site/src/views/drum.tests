import test_tabs { BrowserTab, css, open_tab, wait }

with test_tabs

fn lit(tab: BrowserTab) -> List<Text> { tab.texts(css(".lit .verse")) }

fn open_at_line_three() -> BrowserTab {
  tab = open_tab("/")
  tab.click("Line 3")
  tab
}

test "the tiles light up in time, a long for twice as long as a short" {
  tab = open_at_line_three()
  tab.click("Hear the line")
  wait(100ms)
  expect lit(tab) == ["tū"]
  wait(400ms)
  expect lit(tab) == ["shā"]
  wait(200ms)
  expect lit(tab) == ["hīñ"]
  wait(4s)
  expect lit(tab) == [] and tab.attribute("Hear the line", "aria-pressed") == "false"
}

test "a second press stops it, and so does a change to the line" {
  tab = open_at_line_three()
  tab.click("Hear the line")
  tab.click("Hear the line")
  expect lit(tab) == []
  tab.click("Hear the line")
  expect lit(tab) == ["tū"]
  tab.click("Line 1")
  expect lit(tab) == []
}

test "only one reading plays at a time" {
  tab = open_tab("/")
  tab.click(css(".reading:nth-last-of-type(2) button.small"))
  wait(300ms)
  tab.click(css(".reading:last-of-type button.small"))
  expect lit(tab) == ["si"]
}
