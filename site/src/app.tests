import test_tabs { BrowserTab, css, open_blank_tab, open_tab }
import ./helpers { headline, open_with, remarks, standings, start_with, teach }
import ./verses { mushtaaq, printed_naadaan }

with test_tabs

test "README.md's first couplet is checked as it says" {
  tab = open_with([], draft: mushtaaq)
  expect headline(tab) == "How do you say “haiN”?"
  expect tab.has_text(css(".headline"), "The line fits 2 meters")
  tab.click("Clipped: short")
  expect headline(tab) == "It scans in Khafīf musaddas makhbūn"
  tab.click("Accept this line")
  tab.type("Your line", "aakhir is dard kii daaruu kyaa hai")
  expect headline(tab) == "It stumbles in 1 place"
  expect remarks(tab) == ["Foot 2 “daa” in “daaruu” is long, where the pattern has short."]
  tab.type("Your line", "aakhir is dard kii davaa kyaa hai")
  expect headline(tab) == "It scans in Khafīf musaddas makhbūn"
}

test "README.md's ways round an ellipsis, a doubled word and the o of koh all work" {
  tab = open_with([], draft: "ham haiN... mushtaaq aur vo bezaar")
  expect headline(tab) == "How do you say “haiN”?"
  start_with(tab, [], draft: "chupke chupke raat din aaNsuu bahaanaa yaad hai")
  expect headline(tab) == "It scans in Ramal musamman mahzūf"
  start_with(tab, ["huaa khema-zan kaarvaan-e-bahaar"], draft: "iram ban gayaa daaman-e-koh saar")
  expect headline(tab) == "It scans in Mutaqārib musamman mahzūf"
}

test "a typed line is named, set out in feet, and still there after a reload" {
  tab = open_tab("/")
  tab.type("Your line", "Dil-e-nādāñ  tujhe huā kyā hai?")
  expect headline(tab) == "It scans in Khafīf musaddas makhbūn"
  expect tab.texts(css(".foot-name")) == ["fa‘ilātun", "mafā‘ilun", "fa‘lun"]
  expect tab.texts(css(".beat.long .verse")) == ["nā", "dāñ", "jhe", "ā", "kyā", "hai"]
  expect tab.texts(css(".beat.allowed .verse")) == ["Dil", "kyā"]
  tab.reload()
  expect tab.value("Your line") == "Dil-e-nādāñ  tujhe huā kyā hai?"
  expect standings(tab) == ["Scans", "Has a question", "Scans", "Not in the list"]
}

test "what can't be scanned gets a helpful sentence" {
  tab = open_tab("/")
  tab.type("Your line", "")
  expect headline(tab) == "Type a line in Roman letters"
  tab.type("Your line", "dil-e دل")
  expect headline(tab) == "I can’t read “دل”"
  tab.type("Your line", "")
  tab.paste("Your line", " dil".repeat(61))
  expect headline(tab) == "That’s more than one line"
}

test "every section fits a phone, even with the longest meter" {
  tab = open_tab("/")
  tab.resize(360, 740)
  tab.type("Your line", "")
  tab.paste("Your line", "vo jo ham meN tum meN qaraar thaa tumheN yaad ho ki na yaad ho")
  teach(tab, "qaraar", "qa-raar")
  tab.click("Accept this line")
  tab.click("Line 1")
  for section in ["Check", "Recite", "My words", "Meters", "How to type"] {
    tab.click(section)
    expect not tab.overflows_horizontally(css("html"))
  }
}

test "teaching and offers fit a phone, even with a very long way" {
  tab = open_tab("/")
  tab.resize(360, 740)
  expect not tab.overflows_horizontally(css("[role=tablist]"))
  tab.type("Your line", "jab koi dusra nahi hota")
  tab.click("Is it only my spelling?")
  expect tab.is_visible("Yes, I say duusra") and not tab.overflows_horizontally(css("html"))
  teach(tab, "dusra", "duusraa".repeat(8))
  expect not tab.overflows_horizontally(css("html"))
  tab.click("My words")
  expect not tab.overflows_horizontally(css("html"))
  tab.click("Change dusra")
  expect not tab.overflows_horizontally(css("dialog"))
}

test "on a touch screen, choosing a line shows it without raising the keyboard" {
  tab = open_blank_tab()
  tab.add_touch_screen()
  tab.visit("/")
  tab.tap("Line 3")
  expect headline(tab) == "It scans in Mutaqārib musamman sālim" and not tab.is_focused("Your line")
}

test "no run of clicks and keys breaks the page" {
  set_time_limit(120s)
  open_tab("/").run_random_steps(150)
}

// The bars and cups inside some element, as = and -.
fn drawn_marks(tab: BrowserTab, inside: Str) -> Text {
  all = tab.count(css("{inside} i"))
  marks = List.filled_by(
    all,
    at => if tab.count(css("{inside} i:nth-child({at + 1}).mark-long")) == 1 { "=" } else { "-" },
  )
  marks.join("")
}

test "the marks that are drawn are those of the line and of its meter" {
  tab = open_tab("/")
  tab.type("Your line", printed_naadaan)
  expect tab.texts(css(".beat:has(.mark-short) .verse")) == ["dil", "e", "tu", "hu"]
  tab.click("Accept this line")
  feet = [1, 2, 3].map(foot => drawn_marks(tab, ".carried .marks:nth-child({foot})"))
  expect feet == ["=-==", "-=-=", "--="] and tab.count(css(".carried .free")) == 3
}

test "the chosen line is placed in its couplet" {
  tab = open_tab("/")
  tab.click("Line 3")
  expect tab.texts(css(".desk .eyebrow")) == ["Couplet 2, first line"]
  tab.click("Line 2")
  expect tab.texts(css(".desk .eyebrow")) == ["Couplet 1, second line"]
  expect tab.texts(css(".second-line .line-number")) == ["2", "4"]
}
