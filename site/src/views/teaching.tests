import test_tabs { css, open_tab, role }
import ../helpers {
  fall_behind, headline, lines, meters, notices, open_with, standings, start_with, taught, teach,
}
import ../verses { dawa, naadaan }

with test_tabs

const nadan = "dil-e-nadan tujhe hua kya hai"
const in_khafif = "It scans in Khafīf musaddas makhbūn"

test "a way is refused with its reason, or else shown in syllables before it's saved" {
  tab = open_with([])
  expect tab.is_disabled("Teach a word")
  tab.paste("Your line", nadan)
  tab.click("Teach a word")
  expect tab.texts(role(:menuitem)) == ["dil", "nadan", "tujhe", "hua", "kya", "hai"]
  tab.click(role(:menuitem, "nadan"))
  for (way, reason) in [
    ("", "Type the word as you say it."),
    ("naa daaN", "A way can’t have a space inside."),
    ("xyz", "I can’t read “xyz”."),
  ] {
    tab.type("Your way", way)
    tab.click("Save my way")
    expect tab.has_text(css("dialog [role=alert]"), reason)
  }

  tab.type("Your way", "naa-daaN")
  expect tab.texts(css("dialog .syllable")) == ["naa", "daaN"]
  expect headline(tab) == "This rhythm isn’t in the list" and taught(tab) == []
  tab.click("Save my way")
  expect headline(tab) == in_khafif and taught(tab) == ["“nadan” is read as naa-daaN."]
  expect tab.texts(css(".beat .verse"))[..4] == ["dil", "e", "naa", "daaN"]
  expect tab.value("Your line") == nadan and lines(tab) == [nadan]
}

test "after a reload, a taught word is read her way in another poem, and no other word is" {
  tab = open_with([], draft: nadan)
  teach(tab, "nadan", "naa-daaN")
  tab.reload()
  start_with(tab, [], draft: "Nadan, 'nadan' nadan-e dil nadani na-dan")
  expect tab.texts(css(".beat .verse")).filter(text => text != "").join(" ")
    == "naa daaN naa daaN naa daaN e dil na da ni na dan"
  expect taught(tab) == ["“Nadan”", "“nadan” (1 of 2)", "“nadan” (2 of 2)"].map(
    word => "{word} is read as naa-daaN."
  )
}

test "a word can gain or lose syllables" {
  (text, word, way, meter) = each(
    ("chale bhi aao ke gulshan ka karobar chale", "karobar", "kaar-o-baar", "Mujtas"),
    ("ham ko ma.alūm hai jannat kī haqīqat lekin", "ma.alūm", "ma'-luum", "Ramal"),
  )
  tab = open_with([], draft: text)
  teach(tab, word, way)
  expect headline(tab) == "It scans in {meter} musamman makhbūn mahzūf"
}

test "her way reopens the lines that leave the poem's meter, even if they're most of it" {
  tab = open_with([dawa, "ab ke is dard ki dawa kya hai", naadaan])
  tab.click("Line 1")
  teach(tab, "dawa", "daa-waa")
  told = "That reopened 2 lines in “{dawa}”. Undo takes it back."
  expect notices(tab) == [told]
  expect tab.has_text(css(".headline"), "would fit Ramal musaddas makhbūn mahzūf")
  tab.click("Undo")
  expect standings(tab) == ["Accepted", "Accepted", "Accepted", "Empty"] and notices(tab) == []
  tab.click("Redo")
  expect notices(tab) == [told]
  tab.reload()
  expect standings(tab) == ["Stumbles", "Stumbles", "Accepted", "Empty"]
  expect meters(tab) == ["Khafīf musaddas makhbūn"]
}

test "a poem's only accepted line is reopened, and doesn't take the poem to another meter" {
  tab = open_with([dawa])
  tab.click("Line 1")
  teach(tab, "dawa", "daa-waa")
  tab.reload()
  expect standings(tab) == ["Scans", "Empty"] and meters(tab) == []
}

test "a word that's taught in one tab is read her way in another" {
  (tab, other) = (open_tab("/"), open_tab("/"))
  tab.type("Your line", nadan)
  teach(other, "nadan", "naa-daaN")
  expect headline(tab) == in_khafif and tab.is_disabled("Undo")
}

test "a way that a tab was too far behind to save is still in its dialog, and erases no other" {
  (tab, other) = (open_tab("/"), open_tab("/", browser: "other"))
  teach(other, "se", "see")
  fall_behind(tab, other)
  teach(tab, "aur", "or")
  expect tab.value("Your way") == "or"
  tab.click("Save my way")
  expect taught(tab) == ["“se” is read as see.", "“aur” is read as or."]
}

test "a word can be taught by keyboard" {
  tab = open_tab("/")
  tab.type("Your line", nadan)
  tab.press_in("Teach a word", "enter")
  tab.press("down")
  tab.press("enter")
  expect tab.is_focused("Your way") and tab.value("Your way") == "nadan"
  tab.type("Your way", "naa-daaN")
  tab.press("enter")
  expect headline(tab) == in_khafif and tab.is_focused("Teach a word")
}
