import json
import test_tabs { BrowserTab, css, open_blank_tab, open_tab }
import ../helpers { lines, open_with, open_with_saved, standings, start_with, turn_to }
import ../rules/classical { classical }
import ../rules/notebook { Notebook, SavedLine, SavedPoem }
import ../verses { dawa, mushtaaq, naadaan }

with test_tabs

fn clear(tab: BrowserTab, field: Str) {
  tab.press_in(field, "ctrl+a")
  tab.press("backspace")
}

test "Ctrl+Z brings deleted words back to their own line, and to no other" {
  tab = open_with([naadaan, dawa])
  tab.type("Your line", "kuchh aur baat")
  clear(tab, "Your line")
  tab.press("ctrl+z")
  expect lines(tab) == [naadaan, dawa, "kuchh aur baat"]

  clear(tab, "Your line")
  tab.click(each("Line 1", "Remove this line"))
  tab.press_in("Your line", "ctrl+z")
  for _ in 0..2 {
    expect lines(tab)[..2] == [naadaan, dawa] and standings(tab)[..2] == ["Accepted", "Accepted"]
    tab.reload()
  }
}

test "Ctrl+Z doesn't put one poem's title in another's" {
  tab = open_with([naadaan], title: "Dil")
  tab.click("Start a poem")
  tab.type("Title", "Draft")
  clear(tab, "Title")
  turn_to(tab, "Dil")
  tab.click("Title")
  tab.press("ctrl+z")
  expect tab.value("Title") == "Dil"
}

test "Ctrl+Z doesn't join a line to one that was pasted over it" {
  tab = open_with([naadaan])
  tab.click("Line 1")
  tab.press("ctrl+a")
  tab.paste("Your line", "{dawa}\n{mushtaaq}")
  tab.press("ctrl+z")
  expect lines(tab) == [dawa, mushtaaq, ""]
}

// The ways in which the line's field comes to show something other than what she left in it.
table Turn          | turns_title: Bool {
  choose_line       | false
  add_line          | false
  remove_line       | false
  move_couplet      | false
  paste_lines       | false
  break_line        | false
  open_poem         | true
  start_poem        | true
  delete_poem       | true
  undo              | true
  other_tab         | true
  other_tab_unheard | true
}

fn take_turn(tab: BrowserTab, turn: Turn) {
  match turn {
    :choose_line => tab.click("Line 2")
    :add_line => tab.click("Add a line")
    :remove_line => tab.click("Remove this line")
    :move_couplet => for target in ["Move this couplet", "A new poem"] { tab.click(target) }
    :paste_lines => tab.paste("Your line", " ab\nkab")
    :break_line => for key in ["left", "shift+enter"] { tab.press(key) }
    :open_poem => for target in ["Notebook", css("[role=menuitemradio][aria-checked=false]")] {
      tab.click(target)
    }
    :start_poem => tab.click("Start a poem")
    :delete_poem => for target in ["Notebook", "Delete this poem", "Delete"] { tab.click(target) }
    :undo => tab.click("Undo")
    :other_tab | :other_tab_unheard => {
      var newest = saved_in(tab)
      newest.remove_open_poem()
      tab.store(:local, "notebook", json.encode(newest), is_heard: turn == :other_tab)
      if turn == :other_tab_unheard { tab.press("x") }
    }
  }
}

fn saved_in(tab: BrowserTab) -> Notebook {
  json.decode<Notebook>(tab.stored(:local, "notebook") else "")
}

// Every line and title comes to read the same, so a field's text doesn't show whose it is.
test "whatever a field comes to show, the browser's undo and redo bring no words into it" {
  set_time_limit(120s)
  turn = Turn.all[each(0..Turn.all.size)]
  field = if turn.turns_title { each("Your line", "Title") } else { "Your line" }
  poem = SavedPoem { title: "gul", lines: List.filled(4, SavedLine { text: "gul" }) }
  notebook = Notebook { ..Notebook(classical(), poem), poems: [poem, poem] }
  tab = open_with_saved(json.encode(notebook))

  // That leaves a word for undo to bring back, or for redo.
  tab.press_in(field, "end")
  tab.paste(field, "sho")
  if each(true, false) {
    tab.press("ctrl+z")
  } else {
    for _ in 0..3 { tab.press("backspace") }
  }

  expect saved_in(tab) == notebook

  take_turn(tab, turn)
  turned = saved_in(tab).poems
  for key in ["ctrl+shift+z", "ctrl+z", "ctrl+z", "ctrl+shift+z"] {
    tab.press_in(field, key)
    expect saved_in(tab).poems == turned
  }
}

test "she can type on at the end of a field that has come to show other words" {
  tab = open_blank_tab()
  if each(false, true) { tab.add_touch_screen() }
  tab.visit("/")
  start_with(tab, [], draft: "{naadaan}\n{dawa}")
  tab.press("?")
  tab.press("enter")
  tab.press("!")
  expect lines(tab) == ["{naadaan}?", "{dawa}!"]

  field = each("Your line", "Title")
  tab.focus(field)
  newest = Notebook(classical(), SavedPoem { title: "gul", lines: [SavedLine { text: "gul" }] })
  is_heard = each(true, false)
  tab.store(:local, "notebook", json.encode(newest), is_heard: is_heard)
  if not is_heard { tab.press("x") }
  tab.press("e")
  expect tab.value(field) == "gule"
}
