import test_tabs { css, open_tab }
import ../helpers {
  headline, meters, notices, open_with, standings, start_with, taught, teach, turn_to,
}
import ../verses { armaan, dawa, hazaaron }

with test_tabs

const as_spelled = "Read it as spelled here"

test "a taught word can be read as spelled in one place, through an edit and a reload" {
  tab = open_with([hazaaron, armaan], title: "Dam")
  start_with(tab, [], draft: "varna ham bhi aadmi the kam ke")
  teach(tab, "kam", "kaam")
  expect headline(tab) == "It scans in Ramal musaddas mahzūf"
  expect notices(tab) == ["That reopened 1 line in “Dam”. Undo takes it back."]

  turn_to(tab, "Dam")
  tab.click("Line 2")
  expect standings(tab) == ["Accepted", "Stumbles", "Empty"]
  tab.press_in(as_spelled, "enter")
  expect standings(tab) == ["Accepted", "Scans", "Empty"] and tab.is_focused("Read it as kaam here")
  tab.press_in("Your line", "ctrl+home")
  for _ in 0.."bahut nikle m".size { tab.press("right") }
  tab.press("backspace")
  tab.press("t")
  expect tab.value("Your line") == "bahut nikle tere armaan lekin phir bhi kam nikle"
  tab.reload()
  tab.click("Line 2")
  expect standings(tab) == ["Accepted", "Scans", "Empty"]
  expect taught(tab) == ["“kam” is read as spelled."]
  turn_to(tab, "varna ham bhi aadmi the kam ke")
  expect headline(tab) == "It scans in Ramal musaddas mahzūf"
}

test "a switch that would take the poem to another meter reopens its line, in one step of Undo" {
  tab = open_with([], title: "Dard", draft: dawa)
  teach(tab, "dawa", "daa-waa")
  tab.click("Accept this line")
  tab.click("Line 1")
  tab.click(as_spelled)
  told = "That reopened 1 line in “Dard”. Undo takes it back."
  expect notices(tab) == [told] and standings(tab) == ["Scans", "Empty"]
  tab.click("Undo")
  expect notices(tab) == [] and meters(tab) == ["Ramal musaddas makhbūn mahzūf"]
  tab.click("Redo")
  expect notices(tab) == [told]

  // Editing a line reopens it before her eyes, so it needs no notice.
  tab.click("Accept this line")
  tab.click("Line 1")
  tab.press("ctrl+home")
  tab.paste("Your line", "ab ")
  expect notices(tab) == [] and taught(tab) == ["“dawa” is read as spelled."]
}

test "each copy is switched by itself, and stays so until the word is forgotten" {
  (tab, other) = (open_tab("/"), open_tab("/"))
  tab.type("Your line", "kam hai kam")
  teach(tab, "kam", "kaam")
  tab.click(css(".taught li:nth-child(2) button"))
  teach(tab, "kam", "kaaN")
  expect taught(other) == ["“kam” (1 of 2) is read as kaaN.", "“kam” (2 of 2) is read as spelled."]
  tab.click("Read it as kaaN here")
  expect taught(tab) == ["“kam” (1 of 2) is read as kaaN.", "“kam” (2 of 2) is read as kaaN."]
  tab.click("Undo")
  tab.click("My words")
  tab.click("Forget kam")
  teach(other, "kam", "kaam")
  expect taught(other) == ["“kam” (1 of 2) is read as kaam.", "“kam” (2 of 2) is read as kaam."]
}
