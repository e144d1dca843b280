import test_tabs { BrowserTab, css, open_tab }
import ../helpers { headline, meters }

with test_tabs

fn remarks(tab: BrowserTab) -> List<Text> { tab.texts(css(".remarks li")) }

// The poem's meter becomes x - = = / - = - = / u u =, and the second line is chosen.
fn open_in_khafif() -> BrowserTab {
  tab = open_tab("/")
  tab.type("Your line", "dil-e nādāñ tujhe huā kyā hai")
  tab.click("Accept this line")
  tab
}

test "a line that scans lists all that it relies on" {
  tab = open_tab("/")
  tab.type("Your line", "āḳhir is dard kī davā hai yār")
  expect remarks(tab) == [
    "Run on “ḳhir” in “āḳhir”",
    "Allowance: one long for two shorts “hai”",
    "Allowance: a spare short at the end “yār”",
  ]
  expect tab.texts(css(".uncounted .verse")) == ["r"]
}

test "a stumble is located, and the words are left as they were typed" {
  tab = open_in_khafif()
  tab.type("Your line", "āḳhir is dard kī dārū kyā hai")
  expect headline(tab) == "It stumbles in 1 place"
  expect remarks(tab) == ["Foot 2 “dā” in “dārū” is long, where the pattern has short."]
  expect tab.texts(css(".misfit .verse")) == ["dā"]
  expect tab.texts(css(".misfit small")) == ["pattern has short"]
  expect tab.value("Your line") == "āḳhir is dard kī dārū kyā hai"
  expect not tab.is_visible("Accept this line")
}

test "a syllable too many, one too few and an unfinished line are each told apart" {
  tab = open_in_khafif()
  tab.type("Your line", "āḳhir is dard kī davā ab kyā hai")
  expect remarks(tab) == ["Foot 3 “hai” is one syllable more than the pattern has room for."]
  expect tab.has_text(css(".headline"), "By itself, it may be in a meter that the list lacks.")
  tab.type("Your line", "āḳhir is dil kī davā kyā hai")
  expect remarks(tab) == ["Foot 2 The pattern has another long syllable before “da” in “davā”."]
  tab.type("Your line", "āḳhir is dard kī")
  expect headline(tab) == "It stops short of the poem’s meter"
  expect remarks(tab) == ["Foot 2 The pattern goes on with short + long + short + short + long."]
  expect tab.count(css(".beat.unfinished")) == 5
}

test "a line in another listed meter can't join the poem, and the page says what it fits" {
  tab = open_in_khafif()
  tab.type("Your line", "tū shāhīñ hai parvāz hai kām terā")
  expect tab.has_text(css(".headline"), "By itself, the line would fit Mutaqārib musamman sālim.")
  tab.press_in("Your line", "enter")
  expect meters(tab) == ["Khafīf musaddas makhbūn"]
}

test "her own way of saying a syllable can make a line stumble" {
  tab = open_in_khafif()
  tab.type("Your line", "āḳhir is dard kī davā kyā hai")
  tab.click("kī long")
  tab.click("I say it clipped (short)")
  expect remarks(tab) == ["Foot 2 “kī” is short as you say it, where the pattern has long."]
}

test "a rhythm that's not in the list is compared, and never called a stumble" {
  tab = open_tab("/")
  tab.click("Line 4")
  expect headline(tab) == "This rhythm isn’t in the list"
  expect tab.has_text(css(".headline"), "That doesn’t make it wrong.")
  expect not tab.screen().lower_ascii().contains("stumble") and not tab.screen().contains("Repair")
  expect tab.count(css(".nearest button")) == 3
  tab.click("Mutaqārib musamman sālim")
  expect tab.texts(css(".foot-name")) == ["fa‘ūlun", "fa‘ūlun", "fa‘ūlun", "fa‘ūlun"]
}
