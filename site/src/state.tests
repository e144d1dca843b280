import json
import test_tabs { BrowserTab, css, open_tab, role, wait }
import ./helpers {
  add_meter, fall_behind, given, headline, lines, meters, open_with_saved, standings,
}

with test_tabs

test "a new poem leaves the old one in the notebook, and pressing twice makes only one" {
  tab = open_tab("/")
  tab.click("Start a poem")
  tab.click("Start a poem")
  expect tab.is_focused("Your line") and standings(tab) == ["Empty"]
  tab.type("Your line", "koii ummiid bar nahiiN aatii")
  tab.click("Notebook")
  expect tab.texts(css("[role=menuitemradio]"))
    == ["Iqbal: Beyond the stars", "koii ummiid bar nahiiN aatii"]
  tab.click("Iqbal: Beyond the stars")
  expect headline(tab) == "How do you say “aur”?"
}

test "a pasted poem is given a place for each line" {
  tab = open_tab("/")
  tab.click("Start a poem")
  tab.paste("Your line", "koii ummiid bar nahiiN aatii\n\nkoii suurat nazar nahiiN aatii\n")
  expect lines(tab) == ["koii ummiid bar nahiiN aatii", "koii suurat nazar nahiiN aatii"]
  expect tab.value("Your line") == "koii ummiid bar nahiiN aatii"
}

test "changing an accepted line opens it again, and Undo takes back all the typing at once" {
  tab = open_tab("/")
  tab.click("Line 3")
  tab.click("Accept this line")
  tab.click("Line 3")
  tab.type("Your line", "tū")
  tab.type("Your line", "tū shā")
  expect meters(tab) == []
  tab.click("Undo")
  expect standings(tab) == ["Scans", "Scans", "Accepted", "Stumbles"]
  tab.click("Redo")
  expect tab.value("Your line") == "tū shā" and tab.is_disabled("Redo")
}

test "lines can be added and removed, down to one empty line" {
  tab = open_tab("/")
  tab.click("Add a line")
  tab.click("Add a line")
  expect standings(tab).size == 5
  for _ in 0..5 { tab.click("Remove this line") }
  expect standings(tab) == ["Empty"] and tab.is_disabled("Remove this line")
}

test "deleting the only poem leaves an empty one, and can be undone" {
  tab = open_tab("/")
  tab.type("Title", "For Thursday")
  tab.click("Notebook")
  tab.click("Delete this poem")
  tab.click("Delete")
  expect standings(tab) == ["Empty"] and tab.value("Title") == ""
  tab.click("Undo")
  expect standings(tab).size == 4 and tab.value("Title") == "For Thursday"
}

test "an example is added beside her poems" {
  tab = open_tab("/")
  tab.click("Notebook")
  tab.click("Add an example")
  tab.click("Mir: Speak softly")
  expect standings(tab) == ["Scans", "Has a question"]
  tab.click("Accept this line")
  expect headline(tab) == "It scans in Hazaj musaddas mahzūf"
}

test "two tabs share one poem, and neither can undo the other's work" {
  (one, other) = (open_tab("/"), open_tab("/"))
  one.click("Line 4")
  one.type("Your line", "ti-re")
  expect not one.is_disabled("Undo")
  other.click("Line 4")
  other.click("Remove this line")
  expect one.value("Your line") == "tū shā-hīñ hai par-vāz hai kām te-rā"
    and one.is_disabled("Undo")
}

test "she can go on working when the browser won't save" {
  tab = open_tab("/")
  tab.set_storage_full(true)
  tab.type("Your line", "tū shā-hīñ hai par-vāz hai kām te-rā")
  tab.click("Accept this line")
  expect standings(tab) == ["Accepted", "Scans", "Scans", "Stumbles"]
}

test "a long ghazal can be pasted, and still be typed in" {
  tab = open_tab("/")
  tab.click("Start a poem")
  tab.paste("Your line", "aaj mausam bahut achchhaa lag rahaa thaa sab ko\n".repeat(30))
  tab.type("Your line", "hazaaroN khvaahisheN aisii ki har khvaahish pe dam nikle")
  expect standings(tab).count(it => it == "Not in the list") == 29
  tab.click("Accept this line")
  tab.type("Your line", "bahut nikle mire armaan lekin phir bhii kam nikle")
  expect standings(tab).count(it => it == "Stumbles") == 28
}

test "what she types or pastes is kept to the letter, through every other change and a reload" {
  typed = " Tu\u{304}  shāhīñ, hai PARVĀZ hai kām terā… "
  tab = open_tab("/")
  tab.click("Start a poem")
  tab.paste("Your line", each(typed, "{typed}\n"))
  expect tab.value("Your line") == typed
  tab.click("Accept this line")
  tab.click("Line 1")
  tab.click("Reopen this line")
  tab.click("Undo")
  tab.reload()
  expect tab.value("Your line") == typed and standings(tab) == ["Accepted", "Empty"]
}

test "typing doesn't write over another line, when this tab hasn't yet heard of a change" {
  (tab, other) = (open_tab("/"), open_tab("/", browser: "other"))
  if each(true, false) {
    other.click("Remove this line")
  } else {
    other.click("Start a poem")
    other.paste("Your line", "koii ummiid bar nahiiN aatii")
  }

  fall_behind(tab, other)
  tab.paste("Your line", "dil")
  expect lines(tab) == lines(other)
  tab.type("Your line", "gul")
  expect lines(tab)[0] == "gul"
}

test "Undo doesn't erase another tab's work that this tab hasn't yet heard of" {
  (tab, other) = (open_tab("/"), open_tab("/", browser: "other"))
  tab.click("Remove this line")
  other.type("Title", "For Thursday")
  fall_behind(tab, other)
  tab.click("Undo")
  expect tab.value("Title") == "For Thursday" and tab.is_disabled("Undo")
}

test "switching an allowance doesn't erase a meter that this tab hasn't yet heard of" {
  (tab, other) = (open_tab("/"), open_tab("/", browser: "other"))
  tab.click("Meters")
  other.click("Meters")
  add_meter(other, "Mine", "= =")
  fall_behind(tab, other)
  tab.click("A drawn-out ending")
  expect tab.is_visible("26 meters")
}

test "a click leaves no step to undo that would erase a poem that this tab hadn't heard of" {
  (tab, other) = (open_tab("/"), open_tab("/", browser: "other"))
  other.click("Start a poem")
  other.paste("Your line", "koii ummiid bar nahiiN aatii")
  other.click("Notebook")
  other.click("Iqbal: Beyond the stars")
  fall_behind(tab, other)
  tab.click("Remove this line")
  if not tab.is_disabled("Undo") { tab.click("Undo") }
  tab.click("Notebook")
  expect tab.texts(css("[role=menuitemradio]"))
    == ["Iqbal: Beyond the stars", "koii ummiid bar nahiiN aatii"]
}

test "a meter that a tab was too far behind to save is still in its dialog, to be saved again" {
  (tab, other) = (open_tab("/"), open_tab("/", browser: "other"))
  other.type("Title", "For Thursday")
  tab.click("Meters")
  fall_behind(tab, other)
  add_meter(tab, "Mine", "= =")
  expect tab.is_visible("Save meter") and tab.value("Pattern") == "= ="
  tab.click("Save meter")
  expect tab.is_visible("26 meters") and not tab.is_visible("Save meter")
}

test "a poem is said to be deleted only when it is" {
  (tab, other) = (open_tab("/"), open_tab("/", browser: "other"))
  other.type("Title", "For Thursday")
  fall_behind(tab, other)
  for is_deleted in [false, true] {
    tab.click("Notebook")
    tab.click("Delete this poem")
    tab.click("Delete")
    expect tab.value("Title") == if is_deleted { "" } else { "For Thursday" }
    expect tab.is_visible("The poem is deleted. Undo brings it back.") == is_deleted
  }
}

// One change to each part of a notebook whose second poem is open.
fn any_work() -> List<Change> {
  each(
    [:line(0, :write("gul", 0))],
    [:open_poem(0)],
    [:open_poem(0), :line(0, :write("gul", 0)), :open_poem(1)],
    [:set_prosody(Prosody { ..classical(), meters: classical().meters[1..] })],
    [:set_prosody(Prosody { ..classical(), allowed: [] })],
    [:teach([Way { word: "gul", said: "guul" }])],
  )
}

// Each saves something. Any clicks before the last only lead to it.
fn use_any_control(tab: BrowserTab) {
  clicks: List<Text> = each(
    [],
    ["Accept this line"],
    ["Move this couplet", "A new poem"],
    ["Remove this line"],
    ["Start a poem"],
    ["Notebook", "Delete this poem", "Delete"],
    ["Meters", "A drawn-out ending"],
    ["Meters", "Delete Khafīf musaddas makhbūn"],
    ["Undo"],
  )
  if clicks.is_empty() { tab.paste("Your line", " dil") }
  for target in clicks { tab.click(target) }
}

test "whatever another tab has saved, a tab that's behind saves nothing, and says just that" {
  set_time_limit(120s)
  tab = open_tab("/")
  tab.click("Start a poem")
  tab.paste("Your line", "koii ummiid bar nahiiN aatii\nkoii suurat nazar nahiiN aatii")
  tab.click("Accept this line")
  var newest = json.decode<Notebook>(tab.stored(:local, "notebook") else "")
  for made in any_work() { apply(edit newest, made) }
  tab.store(:local, "notebook", json.encode(newest), is_heard: false)

  use_any_control(tab)
  expect json.decode<Notebook>(tab.stored(:local, "notebook") else "") == newest
  expect tab.is_disabled("Undo")
  expect tab.texts(css("[data-kind]"))
    == ["Another tab had changed your notebook, so that wasn’t done. Try it again. ×"]
}

test "her answers, her accepted lines and her allowances are still there after a reload" {
  tab = open_tab("/")
  tab.click("Line 2")
  tab.click("In one beat: long")
  tab.click("Accept this line")
  tab.click("Meters")
  tab.click("A drawn-out ending")
  tab.reload()
  expect standings(tab) == ["Scans", "Accepted", "Stumbles", "Stumbles"]
  tab.click("Line 2")
  expect tab.is_visible("You say “aur” in one beat.")
    and meters(tab) == ["Mutaqārib musamman mahzūf"]
  tab.click("Meters")
  expect not tab.is_checked("A drawn-out ending") and tab.is_checked("A short for a long")
}

test "a line that's pasted above an accepted one leaves it accepted, with its answer" {
  tab = open_tab("/")
  tab.click("In full: long + short")
  tab.click("Accept this line")
  tab.click("Line 1")
  tab.press("ctrl+home")
  tab.paste("Your line", "tū shāhīñ hai parvāz hai kām terā\n")
  expect lines(tab)[..2]
    == ["tū shāhīñ hai parvāz hai kām terā", "si-tā-roñ se ā-ge ja-hāñ aur bhī haiñ"]
  expect standings(tab) == ["Scans", "Accepted", "Scans", "Scans", "Stumbles"]
  tab.click("Line 2")
  expect tab.is_visible("You say “aur” in full.")
}

test "an answer from before consonants were joined stays on its syllable, however often it's saved" {
  tab = open_with_saved(
    `{"meters":[{"name":"Khafīf","notation":"x - = = / - = - = / u u ="}],"allowed":["long_for_pair"],"poems":[{"title":"","note":"","lines":[{"text":"dar-d-e dil kii da-vaa na-hiiN ko-ii","answers":[{"at":8,"length":"long"}],"is_accepted":false}]}],"open":0}`
  )
  for title in ["Dard", "Davaa", "Dil"] {
    expect tab.value("Your line") == "dar-d-e dil kii da-vaa na-hiiN ko-ii"
    expect given(tab) == ["You say “hiiN” in “na-hiiN” held."]
    tab.type("Title", title)
    tab.reload()
  }
}

const unread_message = "Your saved notebook couldn’t be read"

fn says_unread(tab: BrowserTab) -> Bool { tab.has_text(css("body"), unread_message) }

test "she's told when her saved notebook can't be read, and its text is kept" {
  expect not says_unread(open_tab("/", browser: "first visit"))
  tab = open_with_saved("not a notebook")
  expect tab.value("Title") == "Iqbal: Beyond the stars" and says_unread(tab)
  expect tab.has_text(role(:alert), "text is kept in this browser")
  tab.type("Title", "Dil")
  expect says_unread(tab) and tab.stored(:local, "notebook.unread") == "not a notebook"
}

fn any_damaged_text() -> Text {
  whole = json.encode(Notebook(classical(), SavedPoem { title: "Dil" }))
  each(
    "",
    "null",
    whole.first_bytes(200),
    whole.replace(`"open":0`, `"open":1`),
    whole.replace("long_ending", "unknown"),
  )
}

test "however and whenever the saved text is damaged, she's told until she dismisses it" {
  set_time_limit(120s)
  damaged = any_damaged_text()
  is_open_already = each(false, true)
  tab = if is_open_already { open_tab("/") } else { open_with_saved(damaged) }
  if is_open_already {
    if each(false, true) { tab.click("Add a line") }
    tab.store(:local, "notebook", damaged, is_heard: each(true, false))
  }

  tab.click("Remove this line")
  wait(10m)
  tab.click("Recite")
  expect says_unread(tab)
  tab.reload()
  expect says_unread(tab)
  tab.click("Dismiss")
  expect not says_unread(tab)
  tab.click("Start a poem")
  tab.reload()
  expect not says_unread(tab) and tab.stored(:local, "notebook.unread") == damaged
}

test "the message can be dismissed before she changes anything, even if the browser won't save" {
  tab = open_with_saved("not a notebook")
  tab.set_storage_full(each(false, true))
  tab.click("Dismiss")
  expect not says_unread(tab) and tab.stored(:local, "notebook") == "not a notebook"
  tab.type("Title", "Dil")
  expect not says_unread(tab)
}
