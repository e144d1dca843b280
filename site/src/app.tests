import test_tabs { css, open_tab }
import ./helpers { headline, standings }

with test_tabs

test "a typed line is named, set out in feet, and still there after a reload" {
  tab = open_tab("/")
  tab.type("Your line", "Dil-e-nādāñ  tujhe huā kyā hai?")
  expect headline(tab) == "It scans in Khafīf musaddas makhbūn"
  expect tab.texts(css(".foot-name")) == ["fa‘ilātun", "mafā‘ilun", "fa‘lun"]
  expect tab.texts(css(".beat.long .verse")) == ["nā", "dāñ", "jhe", "ā", "kyā", "hai"]
  expect tab.texts(css(".beat.allowed .verse")) == ["Dil", "kyā"]
  tab.reload()
  expect tab.value("Your line") == "Dil-e-nādāñ  tujhe huā kyā hai?"
  expect standings(tab) == ["Scans", "Has a question", "Scans", "Not in the list"]
}

test "what can't be scanned gets a helpful sentence" {
  tab = open_tab("/")
  tab.type("Your line", "")
  expect headline(tab) == "Type a line in Roman letters"
  tab.type("Your line", "dil-e دل")
  expect headline(tab) == "I can’t read “دل”"
  tab.type("Your line", "")
  tab.paste("Your line", " dil".repeat(61))
  expect headline(tab) == "That’s more than one line"
}
