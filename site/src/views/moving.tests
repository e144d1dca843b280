import json
import test_tabs { BrowserTab, css, open_blank_tab, open_tab, role }
import ../helpers {
  headings, headline, lines, listed, meters, notices, open_with, standings, start_with, taught,
  teach, turn_to,
}
import ../rules/classical { classical }
import ../rules/notebook { Notebook, SavedPoem }
import ../verses { armaan, dawa, hazaaron, jaante, maajraa, mushtaaq, naadaan, ummiid }

with test_tabs

const example = "Iqbal: Beyond the stars"

fn move_line(tab: BrowserTab, line: Int, to: Str) {
  tab.click("Line {line}")
  tab.click("Move this couplet")
  tab.click(role(:menuitem, to))
}

fn choices(tab: BrowserTab) -> List<Text> { listed(tab, "Move this couplet", "[role=menuitem]") }

// The open poem has just these lines, and each that has words is accepted.
fn expect_accepted(tab: BrowserTab, title: Str, texts: List<Text>) {
  expect tab.value("Title") == title and lines(tab) == texts
  expect standings(tab)
    == texts.map(text => Text(if text.is_empty() { "Empty" } else { "Accepted" }))
}

fn open_dil_and_draft() -> BrowserTab {
  tab = open_with([naadaan, dawa], title: "Dil")
  start_with(tab, [maajraa, mushtaaq, ummiid, jaante], title: "Draft")
  tab
}

test "a couplet goes to the end of another poem, still accepted, and she stays where she was" {
  tab = open_dil_and_draft()
  tab.click("Line 2")
  expect choices(tab) == [example, "Dil", "A new poem"]
  move_line(tab, 2, "Dil")
  expect notices(tab) == ["The couplet is moved to “Dil”."]
  expect_accepted(tab, "Draft", [ummiid, jaante, ""])
  expect tab.value("Your line") == ummiid
  turn_to(tab, "Dil")
  expect_accepted(tab, "Dil", [naadaan, dawa, maajraa, mushtaaq])
  expect choices(tab) == [example, "Draft", "A new poem"]
  tab.reload()
  expect_accepted(tab, "Dil", [naadaan, dawa, maajraa, mushtaaq])
}

test "a move is one step of Undo and of Redo, and a second tab shows each" {
  tab = open_dil_and_draft()
  other = open_tab("/")
  move_line(tab, 2, "Dil")
  for step in ["", "Undo", "Redo"] {
    if step != "" { tab.click(step) }
    is_moved = step != "Undo"
    if step == "Undo" { expect tab.value("Your line") == mushtaaq }
    for shown in [tab, other] {
      expect_accepted(
        shown,
        "Draft",
        if is_moved { [ummiid, jaante, ""] } else { [maajraa, mushtaaq, ummiid, jaante, ""] },
      )
    }

    turn_to(tab, "Dil")
    for shown in [tab, other] {
      expect_accepted(
        shown,
        "Dil",
        if is_moved { [naadaan, dawa, maajraa, mushtaaq] } else { [naadaan, dawa, ""] },
      )
    }

    turn_to(tab, "Draft")
  }
}

test "an empty line goes before a couplet that would begin on an even line" {
  tab = open_with([naadaan, dawa, mushtaaq], title: "Dil")
  start_with(tab, [], title: "Draft", draft: "{ummiid}\n{jaante}")
  tab.click("Held: long")
  for _ in 0..2 { tab.click("Accept this line") }
  move_line(tab, 1, "Dil")
  turn_to(tab, "Dil")
  expect_accepted(tab, "Dil", [naadaan, dawa, mushtaaq, "", ummiid, jaante])
  tab.click("Recite")
  expect tab.texts(css(".ends-couplet .words")) == [dawa, mushtaaq, jaante]
  tab.click("Copy")
  expect tab.copied() == "{naadaan}\n{dawa}\n\n{mushtaaq}\n\n{ummiid}\n{jaante}"
}

test "a couplet that stumbles can start a new poem, where it scans but isn't accepted" {
  tab = open_with([naadaan, dawa], title: "Dil", draft: "{hazaaron}\n{armaan}")
  expect standings(tab) == ["Accepted", "Accepted", "Stumbles", "Stumbles"]
  move_line(tab, 3, "A new poem")
  heading = "hazaaron khwaahishen aisi ki har kh…"
  expect notices(tab) == ["The couplet is moved to “{heading}”."]
  expect_accepted(tab, "Dil", [naadaan, dawa])
  expect tab.value("Your line") == dawa and headings(tab) == [example, "Dil", heading]
  turn_to(tab, heading)
  expect tab.value("Title") == ""
    and lines(tab) == [hazaaron, armaan]
    and standings(tab) == ["Scans", "Scans"]
  for line in ["Line 1", "Line 2"] {
    tab.click(line)
    expect headline(tab) == "It scans in Hazaj musamman sālim"
  }
}

test "her answers and her words read as spelled go too, and an emptied poem keeps its title" {
  tab = open_with([], title: "Dam", draft: "{hazaaron}\n{armaan}")
  tab.click("pe short")
  tab.click("I say it clipped (short)")
  tab.click("Accept this line")
  teach(tab, "kam", "kaam")
  tab.click("Read it as spelled here")
  tab.click("Accept this line")
  move_line(tab, 2, "A new poem")
  tab.reload()
  expect_accepted(tab, "Dam", [""])
  expect meters(tab) == [] and tab.is_disabled("Move this couplet")

  turn_to(tab, headings(tab)[2])
  expect_accepted(tab, "", [hazaaron, armaan])
  expect meters(tab) == ["Hazaj musamman sālim"] and tab.is_visible("You say “pe” clipped.")
  tab.click("Line 2")
  expect taught(tab) == ["“kam” is read as spelled."]
}

test "an empty line goes with its partner, but a couplet with no words can't be moved" {
  tab = open_with([naadaan, dawa], title: "Dil")
  tab.type("Your line", " ")
  expect tab.is_disabled("Move this couplet")
  tab.click("Add a line")
  expect tab.is_disabled("Move this couplet")
  tab.type("Your line", "xyz")
  move_line(tab, 3, "A new poem")
  expect lines(tab) == [naadaan, dawa]
  turn_to(tab, "xyz")
  expect lines(tab) == ["", "xyz"]
}

test "a couplet in another meter is reopened, even if it outnumbers the poem's own, and she's told" {
  (couplet, told): (List<Str>, Text) =
    each(([hazaaron, armaan], "2 lines that don’t"), ([hazaaron], "1 line that doesn’t"))
  tab = open_with([naadaan], title: "Dil")
  start_with(tab, couplet, title: "Dam")
  move_line(tab, 1, "Dil")
  expect notices(tab) == [
    "The couplet is moved to “Dil”. That reopened {told} fit that poem’s meter. Undo takes it back.",
  ]
  turn_to(tab, "Dil")
  tab.reload()
  expect standings(tab)
    == ["Accepted", "Empty", "Stumbles", if couplet.size == 2 { "Stumbles" } else { "Empty" }]
  expect meters(tab) == ["Khafīf musaddas makhbūn"]
}

test "a last line with no partner is moved by the keyboard alone" {
  tab = open_with([], title: "Scraps")
  start_with(tab, [], title: "Draft", draft: "{naadaan}\n{dawa}\nxyz")
  tab.press_in("Line 3", "enter")
  for _ in 0..20 {
    if not tab.is_focused("Move this couplet") { tab.press("tab") }
  }

  key = each("enter", "space")
  for pressed in [key, "down", key] { tab.press(pressed) }
  expect lines(tab) == [naadaan, dawa] and standings(tab) == ["Scans", "Scans"]
  expect tab.is_focused("Your line") and tab.value("Your line") == dawa
  turn_to(tab, "Scraps")
  expect lines(tab) == ["xyz"]
}

test "on a phone, the menu fits with many long names, and a move doesn't raise the keyboard" {
  tab = open_blank_tab()
  tab.add_touch_screen()
  tab.resize(360, 740)
  var notebook = Notebook(classical(), SavedPoem {})
  for _ in 0..40 { notebook.add_poem(SavedPoem { title: "W".repeat(40) }) }
  tab.store(:local, "notebook", json.encode(notebook))
  tab.visit("/")
  tab.paste("Your line", "{naadaan}\n{dawa}\nxyz")
  tab.tap("Move this couplet")
  box = tab.bounding_box(role(:menu))
  expect box.x >= 0 and box.x + box.width <= 360 and box.y >= 0 and box.y + box.height <= 740
  expect not tab.overflows_horizontally(css("html"))
  tab.tap(role(:menuitem, "A new poem"))
  expect lines(tab) == ["xyz"] and not tab.is_focused("Your line")
}

test "the open menu follows another tab's changes, and moves nothing once the words are gone" {
  tab = open_dil_and_draft()
  other = open_tab("/")
  tab.click("Line 3")
  tab.click("Move this couplet")
  turn_to(other, "Dil")
  expect tab.texts(role(:menuitem)) == [example, "Draft", "A new poem"]
  newest = other.stored(:local, "notebook")
  tab.click(role(:menuitem, "A new poem"))
  expect tab.stored(:local, "notebook") == newest and notices(tab) == []
}
