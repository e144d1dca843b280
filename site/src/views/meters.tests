import json
import test_tabs { BrowserTab, css, open_tab, role }
import ../helpers {
  add_meter, headline, lines, meters, notices, open_with, open_with_saved, standings,
  switch_allowance, teach, turn_to,
}
import ../rules/allowance { Allowance }
import ../rules/notebook { Notebook, SavedLine, SavedMeter, SavedPoem }
import ../verses { dawa, naadaan, printed_naadaan }

with test_tabs

// Lines 1 and 3 are accepted, in Mutaqārib musamman sālim.
fn open_with_meter() -> BrowserTab {
  tab = open_tab("/")
  tab.click("Not sure: let the next line decide")
  tab.click("Line 3")
  tab.click("Accept this line")
  tab
}

test "a rhythm that's missing from the list can be added from its line" {
  tab = open_tab("/")
  tab.click("Line 4")
  tab.click("Add its rhythm to the list")
  expect tab.is_visible("Line 4 fits this pattern.")
  tab.type("Name", "My own")
  tab.click("Save meter")
  expect headline(tab) == "It scans in My own"
  tab.reload()
  tab.click("Meters")
  expect tab.is_visible("26 meters")
}

test "a meter that can't be saved says why, and Cancel forgets it" {
  tab = open_tab("/")
  tab.click("Meters")
  tab.click("Add a meter")
  for key in ["long", "two shorts, or one long", "next foot"] { tab.click("Add {key}") }
  expect tab.value("Pattern") == "= u u /"
  tab.click("Save meter")
  expect tab.is_visible("Put / between two feet, and // at a pause.")
  tab.click("Add long")
  expect tab.is_visible("Give the meter a name.")
  expect tab.attribute(css("dialog .rhythm"), "aria-label") == "long short short long"
  tab.click("Cancel")
  tab.click("Add a meter")
  expect tab.value("Pattern") == "" and not tab.is_visible("Give the meter a name.")
}

test "editing the poem's meter warns first, and then reopens the lines that it no longer fits" {
  tab = open_with_meter()
  words = lines(tab)
  tab.click("Edit this meter’s pattern")
  tab.type("Pattern", "- = = / = - = = / - = = / - = =")
  expect tab.is_visible("Saving will reopen 1 accepted line of this poem.")
  tab.click("Save meter")
  expect meters(tab) == ["Mutaqārib musamman mahzūf"]
  expect standings(tab) == ["Accepted", "Scans", "Stumbles", "Stumbles"] and lines(tab) == words
}

test "a deleted meter is no longer named, until the classical ones are restored" {
  tab = open_with_meter()
  tab.click("Meters")
  expect tab.is_disabled("Restore the classical meters")
  tab.click("Delete Mutaqārib musamman sālim")
  expect tab.is_visible("That reopened 1 line in “Iqbal: Beyond the stars”. Undo takes it back.")
  expect tab.is_visible("24 meters")
  tab.click("Restore the classical meters")
  tab.click(role(:tab, "Check"))
  expect meters(tab) == ["Mutaqārib musamman sālim"]
}

test "a line that leans on an allowance stops scanning when that's turned off" {
  tab = open_tab("/")
  tab.type("Your line", printed_naadaan)
  tab.click("Accept this line")
  tab.click("Meters")
  tab.click("A short for a long")
  expect not tab.is_checked("A short for a long") and tab.is_checked("One long for two shorts")
  tab.click(role(:tab, "Check"))
  expect standings(tab)[0] == "Not in the list" and meters(tab) == []
}

test "a reopened line waits for its meter through a title, a way for another line and a reload" {
  tab = open_with([naadaan, dawa])
  switch_allowance(tab, "A short for a long")
  tab.type("Title", "Dil")
  tab.click("Line 2")
  teach(tab, "dawa", "da-vaa")
  tab.reload()
  expect standings(tab) == ["Stumbles", "Accepted", "Empty"]
  switch_allowance(tab, "A short for a long")
  expect standings(tab) == ["Accepted", "Accepted", "Empty"]
}

test "a reopened line stops waiting once she types in its poem" {
  tab = open_with([naadaan, dawa])
  switch_allowance(tab, "A short for a long")
  tab.type("Your line", "ham")
  switch_allowance(tab, "A short for a long")
  expect standings(tab) == ["Scans", "Accepted", "Stops short"]
}

test "lines that one change reopened don't take the meter from an accepted line at the next" {
  tab = open_tab("/")
  tab.click("Meters")
  add_meter(tab, "Either", "x =")
  tab.click("Start a poem")
  tab.paste("Your line", "na dil\ndil dil\ngul gul")
  for _ in 0..3 { tab.click("Accept this line") }

  tab.click("Meters")
  tab.click("Edit Either")
  tab.type("Pattern", "- =")
  tab.click("Save meter")
  add_meter(tab, "Two longs", "= =")
  tab.click(role(:tab, "Check"))
  expect standings(tab) == ["Accepted", "Stumbles", "Stumbles", "Empty"]
}

test "adding a meter reopens no line of a poem that isn't open" {
  tab = open_tab("/")
  tab.click("Meters")
  add_meter(tab, "Either", "x =")
  tab.click("Start a poem")
  tab.paste("Your line", "na dil\ndil dil\ngul gul")
  for _ in 0..3 { tab.click("Accept this line") }
  tab.click("Meters")
  tab.click("Edit Either")
  tab.type("Pattern", "- =")
  tab.click("Save meter")

  turn_to(tab, "Iqbal: Beyond the stars")
  tab.click("Meters")
  add_meter(tab, "Two longs", "= =")
  turn_to(tab, "na dil")
  expect standings(tab) == ["Accepted", "Stumbles", "Stumbles", "Empty"]
}

const khafif = "Khafīf musaddas makhbūn"

test "she's told of lines that a change reopens in a poem that isn't open" {
  tab = open_with([naadaan, dawa], title: "Dil")
  tab.click("Start a poem")
  tab.click("Meters")
  tab.click("Delete {khafif}")
  told = "That reopened 2 lines in “Dil”. Undo takes it back."
  expect notices(tab) == [told]
  tab.click("Delete Kāmil musamman sālim")
  expect notices(tab) == []
  for _ in 0..2 { tab.click("Undo") }
  turn_to(tab, "Dil")
  expect standings(tab) == ["Accepted", "Accepted", "Empty"] and notices(tab) == []

  turn_to(tab, "Untitled poem")
  tab.click("Meters")
  tab.click("Edit {khafif}")
  tab.type("Pattern", "= = =")
  tab.click("Save meter")
  expect notices(tab) == [told]
}

// Her one meter is x =, though it has Khafīf's name. Each of these poems has two accepted lines,
// one that isn't, and one that was reopened already. A poem with nothing to lose comes before them.
fn open_with_poems(titles: [Str]) -> BrowserTab {
  saved = [
    SavedLine { text: "na dil gul", is_accepted_or_waiting: true },
    SavedLine { text: "na gul", is_accepted_or_waiting: true },
    SavedLine { text: "na dil", is_accepted_or_waiting: true },
    SavedLine { text: "na dam" },
  ]
  untouched = SavedPoem { title: "Draft", lines: saved[3..] }
  open_with_saved(json.encode(Notebook {
    meters: [SavedMeter { name: khafif, notation: "x =" }],
    allowed: Allowance.all,
    poems: [untouched] + titles.map(title => SavedPoem { title, lines: saved }),
    open: 1,
  }))
}

type Control = delete | edit_in_list | edit_from_line | restore | allowance | redo | undo

fn reopen_with(tab: BrowserTab, control: Control) {
  if control != :edit_from_line { tab.click("Meters") }
  match control {
    :delete | :redo | :undo => tab.click("Delete {khafif}")
    :edit_in_list => tab.click("Edit {khafif}")
    :edit_from_line => tab.click("Edit this meter’s pattern")
    :restore => tab.click("Restore the classical meters")
    :allowance => tab.click("A short for a long")
  }

  if control is :edit_in_list | :edit_from_line {
    tab.type("Pattern", "= = = =")
    tab.click("Save meter")
  } else if control is :redo | :undo {
    _ = notices(tab)
    if control == :redo { tab.click("Undo") } else { add_meter(tab, "Mine", "- =") }
    expect notices(tab) == []
    tab.click(if control == :redo { "Redo" } else { "Undo" })
  }
}

test "whichever control reopens lines, one notice counts those of every poem" {
  set_time_limit(120s)
  tab = open_with_poems(["Dil", "Gul"])
  control = Control.all[each(0..Control.all.size)]
  reopen_with(tab, control)
  remedy = if control == :undo { "Redo" } else { "Undo" }
  expect notices(tab) == ["That reopened 4 lines in “Dil” and “Gul”. {remedy} takes it back."]
  tab.click(remedy)
  tab.click(role(:tab, "Check"))
  expect standings(tab).count(it => it == "Accepted") == 2 and notices(tab) == []
}

test "the notice names the first three poems as the menu does, and counts the rest" {
  titles: List<Text> = [
    "A",
    " ",
    "A title that runs on for longer than the menu has room for",
    "D",
    "E",
  ]
  first_three = "“A”, “na dil gul”, “A title that runs on for longer tha…”"
  (count, told) = each(
    (3, "6 lines in “A”, “na dil gul” and “A title that runs on for longer tha…”"),
    (4, "8 lines in {first_three} and 1 more poem"),
    (5, "10 lines in {first_three} and 2 more poems"),
  )
  tab = open_with_poems(titles[..count])
  reopen_with(tab, :allowance)
  expect notices(tab) == ["That reopened {told}. Undo takes it back."]
  tab.click("Notebook")
  expect tab.texts(css("[role=menuitemradio]"))[1..4].map(it => "“{it}”").join(", ") == first_three
}
