import json
import test_tabs { BrowserTab, css, open_tab }
import ../helpers { open_with, open_with_saved, teach }
import ../rules/classical { classical }
import ../rules/notebook { Notebook, SavedLine, SavedPoem }
import ../verses { dawa, jaante, mushtaaq, naadaan, ummiid }

with test_tabs

const first = "Dil-e-nādāñ, tujhe huā kyā hai?"
const second = "āḳhir is dard kī davā kyā hai!"

test "the sheet has her words just as typed, marked once they're accepted" {
  tab = open_tab("/")
  tab.click("Start a poem")
  tab.paste("Your line", "{first}\n{second}\nham haiñ")
  tab.click("Accept this line")
  tab.click("Accept this line")
  tab.click("Recite")
  expect tab.texts(css(".words")) == [first, second, "ham haiñ"]
  expect tab.texts(css(".words .clipped")) == ["e", "ḳhir"]
  expect tab.texts(css(".ends-couplet .words")) == [second, "ham haiñ"]
  expect tab.texts(css(".said-short")) == ["Dil", "e", "tu", "hu", "ḳhir", "da"]
  expect tab.texts(css(".said-overlong")) == ["dard"]
  expect tab.is_visible("Khafīf musaddas makhbūn") and tab.is_visible("Lines accepted: 2 of 3.")
  expect tab.texts(css("li small")) == ["Not accepted yet · Stops short"]
  tab.click("Copy")
  expect tab.copied() == "{first}\n{second}\n\nham haiñ"
}

test "an empty line doesn't keep a poem from being ready, and an empty poem says what to do" {
  tab = open_tab("/")
  tab.click("Start a poem")
  tab.click("Recite")
  expect tab.has_text(css(".recital"), "Nothing to recite yet.")
  tab.click("Start a poem")
  tab.paste("Your line", first)
  tab.click("Accept this line")
  tab.click("Recite")
  expect tab.is_visible("Every line is accepted. Irshād!")
}

test "the sheet and Copy keep a taught word as typed, with its rhythm over the whole of it" {
  (long, short, clipped) =
    (".said-long:not(.clipped)", ".said-short:not(.clipped)", ".said-short.clipped")
  (text, word, way, marks): (Text, Text, Text, List<Text>) = each(
    ("dil-e-nadan tujhe hua kya hai", "nadan", "naa-daaN", [long, long]),
    (
      "chale bhi aao ke gulshan ka karobar chale",
      "karobar",
      "kaar-o-baar",
      [long, clipped, long, short],
    ),
  )
  tab = open_with([], draft: text)
  teach(tab, word, way)
  tab.click("Accept this line")
  tab.click("Recite")
  expect tab.texts(css(".words")) == [text] and tab.texts(css(".taught-word")) == [word]
  expect tab.count(css(".taught-word > *")) == marks.size
  for at, mark in marks {
    expect tab.count(css(".taught-word > :nth-child({at + 1}){mark}")) == 1
  }

  tab.click("Copy")
  expect tab.copied() == text
}

fn saved_text_of(texts: [Str]) -> Text {
  lines = texts.map(text => SavedLine { text, is_accepted_or_waiting: not text.is_blank() })
  json.encode(Notebook(classical(), SavedPoem { lines }))
}

fn recite(texts: [Str]) -> BrowserTab {
  tab = open_with_saved(saved_text_of(texts))
  tab.click("Recite")
  tab
}

// The style sheet draws a ◆, so it's found by the room that it takes under a line.
fn sheet_of(tab: BrowserTab) -> List<Text> {
  rows = tab.bounding_boxes(css(".recital li"))
  contents = tab.bounding_boxes(css(".recital li > :last-child"))
  var sheet = List<Text>()
  for at, text in tab.texts(css(".words")) {
    sheet.push(text)
    if rows[at].y + rows[at].height > contents[at].y + contents[at].height + 10.0 {
      sheet.push("◆")
    }
  }

  sheet
}

test "a ◆ parts two couplets though a line is empty, on screen and in print" {
  (texts, sheet): (List<Text>, List<Text>) = each(
    (
      [naadaan, dawa, mushtaaq, "", ummiid, jaante],
      [naadaan, dawa, "◆", mushtaaq, "◆", ummiid, jaante],
    ),
    ([naadaan, "", "", "", "", jaante, ""], [naadaan, "◆", jaante]),
  )
  tab = recite(texts)
  expect sheet_of(tab) == sheet
  tab.set_printing(true)
  expect sheet_of(tab) == sheet
}

test "whichever lines are empty, one ◆ stands between each two couplets that have words" {
  set_time_limit(120s)
  tab = recite([])
  for size in 6..=7 {
    for pattern in 1..(1 << size) {
      texts = List.filled_by(size, at => {
        if (pattern >> at) % 2 == 1 { "dil".repeat(at + 1) } else { " ".repeat(at % 3) }
      })

      tab.store(:local, "notebook", saved_text_of(texts))
      couplets = texts.chunks(2).map(pair => pair.filter(text => not text.is_blank()).join(" "))
      expect sheet_of(tab).join(" ") == couplets.filter(text => not text.is_empty()).join(" ◆ ")
    }
  }
}
