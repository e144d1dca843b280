import test_tabs { css, open_tab }

test "the guide's samples are read as its words say" with test_tabs {
  tab = open_tab("/")
  tab.click("How to type")
  for reading in [
    "qa: short",
    "lam: long",
    "taab: long + short",
    "jaaN: long",
    "jaan: long + short",
    "maz: long",
    "dil: short",
    "e: long or short",
    "she'r: long + short",
    "khir: long or short",
    "eN: long or short",
    "deN: long",
    "ye: long or short",
    "oN: long or short",
    "raNg: long + short or long",
    "haN: long or short",
    "vaa': long + short or long",
    "subh: long + short",
    "mujh: long",
    "dar-d: long + short",
    "sat.h: long + short",
    "likh: long",
    "sa: short",
  ] {
    expect tab.count(css(".syllable[aria-label=\"{reading}\"]")) == 1
  }
}

test "the guide says that offers are guesses, and how far they go" with test_tabs {
  tab = open_tab("/")
  tab.click("How to type")
  expect tab.is_visible("Offers are only guesses") and tab.has_text(css("main"), "up to 3 changes")
}
