import test_tabs { BrowserTab, css, open_tab, role }
import ../helpers { headline, meters, open_with, remarks, standings, start_with, switch_allowance }
import ../verses { naadaan, printed_naadaan }

with test_tabs

// The poem's meter becomes x - = = / - = - = / u u =, and the second line is chosen.
fn open_in_khafif() -> BrowserTab {
  tab = open_tab("/")
  tab.type("Your line", printed_naadaan)
  tab.click("Accept this line")
  tab
}

test "a line that scans lists all that it relies on" {
  tab = open_tab("/")
  tab.type("Your line", "āḳhir is dard kī davā hai yār")
  expect remarks(tab) == [
    "Run on “ḳhir” in “āḳhir”",
    "Allowance: one long for two shorts “hai”",
    "Allowance: a spare short at the end “yār”",
  ]
  expect tab.texts(css(".uncounted .verse")) == ["r"]
}

test "a stumble is located, and the words are left as they were typed" {
  tab = open_in_khafif()
  tab.type("Your line", "āḳhir is dard kī dārū kyā hai")
  expect headline(tab) == "It stumbles in 1 place"
  expect remarks(tab) == ["Foot 2 “dā” in “dārū” is long, where the pattern has short."]
  expect tab.texts(css(".misfit .verse")) == ["dā"]
  expect tab.texts(css(".misfit small")) == ["pattern has short"]
  expect tab.value("Your line") == "āḳhir is dard kī dārū kyā hai"
  expect not tab.is_visible("Accept this line")
}

test "a syllable too many, one too few and an unfinished line are each told apart" {
  tab = open_in_khafif()
  tab.type("Your line", "āḳhir is dard kī davā ab kyā hai")
  expect remarks(tab) == ["Foot 3 “hai” is one syllable more than the pattern has room for."]
  expect tab.has_text(css(".headline"), "By itself, it may be in a meter that the list lacks.")
  tab.type("Your line", "āḳhir is dil kī davā kyā hai")
  expect remarks(tab) == ["Foot 2 The pattern has another long syllable before “da” in “davā”."]
  tab.type("Your line", "āḳhir is dard kī")
  expect headline(tab) == "It stops short of the poem’s meter"
  expect remarks(tab) == ["Foot 2 The pattern goes on with short + long + short + short + long."]
  expect tab.count(css(".beat.unfinished")) == 5
}

test "a line in another listed meter can't join the poem, and the page says what it fits" {
  tab = open_in_khafif()
  tab.type("Your line", "tū shāhīñ hai parvāz hai kām terā")
  expect tab.has_text(css(".headline"), "By itself, the line would fit Mutaqārib musamman sālim.")
  tab.press_in("Your line", "enter")
  expect meters(tab) == ["Khafīf musaddas makhbūn"]
}

test "her own way of saying a syllable can make a line stumble" {
  tab = open_in_khafif()
  tab.type("Your line", "āḳhir is dard kī davā kyā hai")
  tab.click("kī long")
  tab.click("I say it clipped (short)")
  expect remarks(tab) == ["Foot 2 “kī” is short as you say it, where the pattern has long."]
}

test "a rhythm that's not in the list is compared, and never called a stumble" {
  tab = open_tab("/")
  tab.click("Line 4")
  expect headline(tab) == "This rhythm isn’t in the list"
  expect tab.has_text(css(".headline"), "That doesn’t make it wrong.")
  expect not tab.screen().lower_ascii().contains("stumble") and not tab.screen().contains("Repair")
  expect tab.count(css(".nearest button")) == 3
  tab.click("Mutaqārib musamman sālim")
  expect tab.texts(css(".foot-name")) == ["fa‘ūlun", "fa‘ūlun", "fa‘ūlun", "fa‘ūlun"]
}

test "a future verb leaves two meters open, until she says on its tile that it's clipped" {
  (line, nasal) = each(
    ("khaak ho jaaeNge ham tum ko khabar hone tak", "eN"),
    ("ḳhaak ho jā.eñge ham tum ko ḳhabar hone tak", "eñ"),
  )
  tab = open_with([], draft: line)
  expect tab.texts(css(".reading h3"))
    == ["As Ramal musamman makhbūn mahzūf", "As Munsarih musamman matvī"]
  expect headline(tab) == "How do you say “ho”?"
  tab.click("{nasal} short")
  tab.click("I say it clipped (short)")
  expect headline(tab) == "It scans in Ramal musamman makhbūn mahzūf"
  expect tab.value("Your line") == line
}

test "a future verb is clipped to suit the poem's meter, and the page says so" {
  tab = open_with(["aah ko chaahiye ik 'umr asar hone tak"])
  tab.paste("Your line", "khaak ho jaaeNge ham tum ko khabar hone tak")
  expect headline(tab) == "It scans in Ramal musamman makhbūn mahzūf"
  expect remarks(tab)[0] == "Clipped “eN” in “jaaeNge”, “ge” in “jaaeNge”, “ko”"
}

test "a future verb is held or clipped with no question, where only one way fits" {
  held = open_with([], draft: "kis kis ko bataaeNge judaaii kaa sabab ham")
  expect headline(held) == "It scans in Hazaj musamman akhrab makfūf"
  expect held.count(css(".doubtful[aria-label=\"eN long\"]")) == 1
  clipped = open_with([], draft: "uNgliyaaN uTTheNgii suukhe hue baaloN kii taraf")
  expect headline(clipped) == "It scans in Ramal musamman makhbūn mahzūf"
  expect clipped.texts(css(".foot:nth-child(1) .long .verse")) == ["uNg", "yaaN", "uT"]
  expect clipped.is_visible("TheN short")
}

test "a nasal before g is said as a full n where the meter needs it" {
  tab = open_with([], draft: "guloñ meñ rañg bhare bād-e-nau-bahār chale")
  expect headline(tab) == "It scans in Mujtas musamman makhbūn mahzūf"
  expect tab.is_visible("rañ long") and tab.is_visible("g short")
  tab.type("Your line", "")
  tab.paste("Your line", "phir ye haNgaama ai khudaa kyaa hai")
  expect headline(tab) == "It scans in Khafīf musaddas makhbūn"
  expect tab.count(css(".doubtful[aria-label=\"haN long\"]")) == 1
}

test "a line that needs a nasal said only through the nose says so" {
  tab = open_with([], draft: "uNgliyaaN uTTheNgii suukhe hue baaloN kii taraf")
  expect remarks(tab)[0] == "In one beat “uNg” in “uNgliyaaN”"
}

test "an ain after a long vowel can go uncounted, and the page says so" {
  tab = open_with([], draft: "ghazab kiyaa tire vaa'de pe e'tibaar kiyaa")
  expect headline(tab) == "It scans in Mujtas musamman makhbūn mahzūf"
  expect tab.is_visible("vaa' long") and tab.is_visible("e' long")
  expect remarks(tab).has("In one beat “vaa'” in “vaa'de”, “e'” in “e'tibaar”")
}

test "subh ends in two sounds, however it's divided" {
  tab = open_with([], draft: "{each("subh", "sub-h")} hotii hai shaam hotii hai")
  expect headline(tab) == "It scans in Khafīf musaddas makhbūn"
  expect tab.is_visible(role(:img, "sub long")) and tab.is_visible(role(:img, "h short"))
}

test "a last consonant that's hyphened off isn't drawn out to fill the poem's meter" {
  tab = open_with(["aa-khir is dard kii da-vaa kyaa hai"])
  tab.paste("Your line", "ab ke is dard kii da-vaa {each("raN-g", "raNg")}")
  expect standings(tab)[..2] == ["Accepted", "Stops short"]
  expect not tab.is_visible("Accept this line")
}

test "the ye of jaayegaa can be clipped, but not the khe of dekhegaa" {
  tab = open_with(["itnaa mat chaaho use vo be-vafaa ho jaa-egaa"])
  verb = each("jaayegaa", "jaa-ye-gaa", "jaayega")
  tab.paste("Your line", "sar jhukaa-oge to patthar devtaa ho {verb}")
  expect headline(tab) == "It scans in Ramal musamman mahzūf"
  expect remarks(tab) == ["Clipped “to”, “ye” in “{verb}”"]

  start_with(tab, [], draft: "vaqt achchhaa bhii aayegaa naasir")
  expect headline(tab) == "It scans in Khafīf musaddas makhbūn"

  start_with(tab, [naadaan], draft: "vaqt achchhaa bhii dekhegaa naasir")
  expect headline(tab) == "It stumbles in 1 place" and tab.texts(css(".misfit .verse")) == ["khe"]
}

test "the eN of jaa-eN can go uncounted at the end, but not the teN of raateN" {
  tab = open_with([naadaan], draft: "is se pahle ki be-vafaa ho raateN")
  expect headline(tab) == "It stumbles in 1 place" and tab.texts(css(".misfit .verse")) == ["raa"]

  (verb, ending) =
    each(("jaa-eN", "eN"), ("jaaeN", "eN"), ("jaayeN", "yeN"), ("jaayeñ", "yeñ"), ("jaayen", "yen"))
  tab.type("Your line", "")
  tab.paste("Your line", "is se pahle ki be-vafaa ho {verb}")
  expect headline(tab) == "It scans in Khafīf musaddas makhbūn"
  expect remarks(tab).has("Allowance: a spare short at the end “{ending}” in “{verb}”")
  switch_allowance(tab, "A spare short at the end")
  expect headline(tab) == "It stumbles in 1 place"
}

test "an oN can go uncounted at the end too, and an eN at the pause" {
  (line, meter, remark) = each(
    (
      "dhotaa huuN jab maiN piine ko us siim-tan ke paa-oN",
      "Muzāre musamman akhrab makfūf",
      "Allowance: a spare short at the end “oN” in “paa-oN”",
    ),
    (
      "dil hii to hai na gham uThaa-eN dard se bhar na aa-e kyuuN",
      "Rajaz musamman matvī makhbūn",
      "Allowance: a spare short at the pause “eN” in “uThaa-eN”",
    ),
  )
  tab = open_with([], draft: line)
  expect headline(tab) == "It scans in {meter}" and remarks(tab).has(remark)
}
