import test_tabs { BrowserTab, css, open_tab }
import ../helpers { fall_behind, headings, notices, open_with, standings, turn_to }
import ../verses { dawa, naadaan }

with test_tabs

fn ask_to_delete(tab: BrowserTab) {
  tab.click("Notebook")
  tab.click("Delete this poem")
}

test "she's asked before a poem is deleted, and can decline, or undo it" {
  tab = open_with([naadaan, dawa], title: "Dil")
  ask_to_delete(tab)
  expect tab.is_visible("Delete “Dil”?")
  expect tab.has_text(css("dialog"), "can’t be brought back once the page is closed")
  if each(true, false) { tab.click("Cancel") } else { tab.press("escape") }
  expect not tab.is_visible("Delete “Dil”?")
  tab.reload()
  expect tab.value("Title") == "Dil" and standings(tab) == ["Accepted", "Accepted", "Empty"]

  ask_to_delete(tab)
  tab.click("Delete")
  expect tab.value("Title") == "Iqbal: Beyond the stars"
  tab.click("Undo")
  expect tab.value("Title") == "Dil" and standings(tab) == ["Accepted", "Accepted", "Empty"]
}

test "only a poem with no title and no words goes without the question" {
  (title, words) = (each("", " ", "Dil"), each("", " ", "gul"))
  tab = open_tab("/")
  tab.click("Start a poem")
  tab.paste("Your line", " ")
  tab.click("Add a line")
  tab.type("Your line", words)
  tab.type("Title", title)
  ask_to_delete(tab)
  if title.is_blank() and words.is_blank() {
    expect tab.count(css("dialog")) == 0 and headings(tab) == ["Iqbal: Beyond the stars"]
  } else {
    expect tab.is_visible("Delete “{if title.is_blank() { words } else { title }}”?")
  }
}

type Work = start_a_poem | turn_to_another | write | write_and_undo | delete

fn do_work(tab: BrowserTab, work: Work) {
  if work == :start_a_poem { tab.click("Start a poem") }
  if work is :start_a_poem | :write | :write_and_undo { tab.paste("Your line", "gul") }
  if work == :write_and_undo { tab.click("Undo") }
  if work == :turn_to_another { turn_to(tab, "Iqbal: Beyond the stars") }
  if work == :delete {
    ask_to_delete(tab)
    tab.click("Delete")
  }
}

test "whatever another tab does while she's being asked, her yes deletes nothing until she's asked afresh" {
  set_time_limit(120s)
  (work, is_heard) = (Work.all[each(0..Work.all.size)], each(true, false))

  // A change that was undone before this tab heard of it has left no trace.
  if work == :write_and_undo and not is_heard { return }

  tab = open_with([naadaan, dawa], title: "Dil")
  other = open_tab("/", browser: if is_heard { "tab" } else { "other" })
  if not is_heard {
    other.store(:local, "notebook", tab.stored(:local, "notebook"))
  }

  ask_to_delete(tab)
  do_work(other, work)
  if not is_heard { fall_behind(tab, other) }

  newest = other.stored(:local, "notebook")
  tab.click("Delete")
  expect tab.stored(:local, "notebook") == newest
  expect notices(tab)
    == ["Another tab had changed your notebook, so that wasn’t done. Try it again."]

  before = headings(tab)
  ask_to_delete(tab)
  asked = before.filter(heading => tab.is_visible("Delete “{heading}”?"))
  tab.click("Delete")
  left = before.filter(heading => not asked.has(heading))
  expect asked.size == 1 and headings(tab) == if left.is_empty() { ["Untitled poem"] } else { left }
}
