import test_tabs { BrowserTab, css, open_tab, role }
import ../helpers { add_meter, headline, lines, meters, notices, standings, write_dil }

with test_tabs

// Lines 1 and 3 are accepted, in Mutaqārib musamman sālim.
fn open_with_meter() -> BrowserTab {
  tab = open_tab("/")
  tab.click("Not sure: let the next line decide")
  tab.click("Line 3")
  tab.click("Accept this line")
  tab
}

test "a rhythm that's missing from the list can be added from its line" {
  tab = open_tab("/")
  tab.click("Line 4")
  tab.click("Add its rhythm to the list")
  expect tab.is_visible("Line 4 fits this pattern.")
  tab.type("Name", "My own")
  tab.click("Save meter")
  expect headline(tab) == "It scans in My own"
  tab.reload()
  tab.click("Meters")
  expect tab.is_visible("26 meters")
}

test "a meter that can't be saved says why, and Cancel forgets it" {
  tab = open_tab("/")
  tab.click("Meters")
  tab.click("Add a meter")
  for key in ["long", "two shorts, or one long", "next foot"] { tab.click("Add {key}") }
  expect tab.value("Pattern") == "= u u /"
  tab.click("Save meter")
  expect tab.is_visible("Put / between two feet, and // at a pause.")
  tab.click("Add long")
  expect tab.is_visible("Give the meter a name.")
  expect tab.attribute(css("dialog .rhythm"), "aria-label") == "long short short long"
  tab.click("Cancel")
  tab.click("Add a meter")
  expect tab.value("Pattern") == "" and not tab.is_visible("Give the meter a name.")
}

test "editing the poem's meter warns first, and then reopens the lines that it no longer fits" {
  tab = open_with_meter()
  words = lines(tab)
  tab.click("Edit this meter’s pattern")
  tab.type("Pattern", "- = = / = - = = / - = = / - = =")
  expect tab.is_visible("Saving will reopen 1 accepted line of this poem.")
  tab.click("Save meter")
  expect meters(tab) == ["Mutaqārib musamman mahzūf"]
  expect standings(tab) == ["Accepted", "Scans", "Stumbles", "Stumbles"] and lines(tab) == words
}

test "a deleted meter is no longer named, until the classical ones are restored" {
  tab = open_with_meter()
  tab.click("Meters")
  expect tab.is_disabled("Restore the classical meters")
  tab.click("Delete Mutaqārib musamman sālim")
  expect tab.is_visible("That reopened 1 accepted line of your poem. Undo takes it back.")
  expect tab.is_visible("24 meters")
  tab.click("Restore the classical meters")
  tab.click(role(:tab, "Check"))
  expect meters(tab) == ["Mutaqārib musamman sālim"]
}

test "a line that leans on an allowance stops scanning when that's turned off" {
  tab = open_tab("/")
  tab.type("Your line", "dil-e nādāñ tujhe huā kyā hai")
  tab.click("Accept this line")
  tab.click("Meters")
  tab.click("A short for a long")
  expect not tab.is_checked("A short for a long") and tab.is_checked("One long for two shorts")
  tab.click(role(:tab, "Check"))
  expect standings(tab)[0] == "Not in the list" and meters(tab) == []
}

test "lines that one change reopened don't take the meter from an accepted line at the next" {
  tab = open_tab("/")
  tab.click("Meters")
  add_meter(tab, "Either", "x =")
  tab.click("Start a poem")
  tab.paste("Your line", "na dil\ndil dil\ngul gul")
  for _ in 0..3 { tab.click("Accept this line") }

  tab.click("Meters")
  tab.click("Edit Either")
  tab.type("Pattern", "- =")
  tab.click("Save meter")
  add_meter(tab, "Two longs", "= =")
  tab.click(role(:tab, "Check"))
  expect standings(tab) == ["Accepted", "Stumbles", "Stumbles", "Empty"]
}

fn turn_to(tab: BrowserTab, heading: Str) {
  tab.click("Notebook")
  tab.click(role(:menuitemradio, heading))
}

test "adding a meter reopens no line of a poem that isn't open" {
  tab = open_tab("/")
  tab.click("Meters")
  add_meter(tab, "Either", "x =")
  tab.click("Start a poem")
  tab.paste("Your line", "na dil\ndil dil\ngul gul")
  for _ in 0..3 { tab.click("Accept this line") }
  tab.click("Meters")
  tab.click("Edit Either")
  tab.type("Pattern", "- =")
  tab.click("Save meter")

  turn_to(tab, "Iqbal: Beyond the stars")
  tab.click("Meters")
  add_meter(tab, "Two longs", "= =")
  turn_to(tab, "na dil")
  expect standings(tab) == ["Accepted", "Stumbles", "Stumbles", "Empty"]
}

const khafif = "Khafīf musaddas makhbūn"

test "she's told of lines that a change reopens in a poem that isn't open" {
  tab = open_tab("/")
  write_dil(tab)
  tab.click("Start a poem")
  tab.click("Meters")
  tab.click("Delete {khafif}")
  told = "That reopened 2 lines in “Dil”. Undo takes it back."
  expect notices(tab) == [told]
  tab.click("Delete Kāmil musamman sālim")
  expect notices(tab) == []
  for _ in 0..2 { tab.click("Undo") }
  turn_to(tab, "Dil")
  expect standings(tab) == ["Accepted", "Accepted", "Empty"] and notices(tab) == []

  turn_to(tab, "Untitled poem")
  tab.click("Meters")
  tab.click("Edit {khafif}")
  tab.type("Pattern", "= = =")
  tab.click("Save meter")
  expect notices(tab) == [told]
}
