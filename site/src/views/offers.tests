import test_tabs { BrowserTab, css, open_tab }
import ../helpers { fall_behind, headline, my_words, notices, open_with, standings, taught, teach }
import ../verses { dawa, naadaan }

with test_tabs

const ask = "Is it only my spelling?"
const khafif = "Khafīf musaddas makhbūn"

fn shown(tab: BrowserTab) -> List<Text> { tab.texts(css(".offers li > div")) }

fn offers(tab: BrowserTab) -> List<Text> {
  tab.click(ask)
  expect tab.has_text(css(".offers"), "I found no way") == shown(tab).is_empty()
  shown(tab)
}

fn offer(words: Str, meter: Str) -> Text { "Do you say {words}? Then it’s {meter}" }

test "a word with an answer is left alone, and teaching it drops just that answer" {
  tab = open_with([], draft: "hum ko ab tak aashiqui ka wo zamana yaad hai")
  for (tile, answer) in [("hai", "held (long)"), ("i", "clipped (short)")] {
    tab.click(css(".doubtful", text: tile))
    tab.click("I say it {answer}")
  }

  expect tab.is_visible("You say “i” in “aashiqui” clipped, “hai” held.") and offers(tab) == []
  teach(tab, "aashiqui", "aa-shi-qii")
  expect tab.is_visible("You say “hai” held.")
  tab.reload()
  expect tab.is_visible("You say “hai” held.")
  expect offers(tab) == [offer("“zamana” as zamaana", "Ramal musamman mahzūf")]
}

test "offers come leftmost first, and change nothing until her yes" {
  tab = open_with([dawa], draft: "hum hain mushtaq aur wo bezar")
  saved = tab.stored(:local, "notebook")
  expect offers(tab) == [offer("“hum” as huum", khafif), offer("“mushtaq” as mushtaaq", khafif)]
  expect standings(tab) == ["Accepted", "Stumbles"] and my_words(tab) == []
  expect tab.stored(:local, "notebook") == saved
  tab.click("Yes, I say mushtaaq")
  expect standings(tab) == ["Accepted", "Scans"] and my_words(tab) == ["mushtaq mushtaaq"]
}

test "she's told when there's no offer" {
  expect offers(open_with([dawa], draft: "{naadaan} aaj kal")) == []
}

test "a yes, which she can give by keyboard, teaches all of an offer's words in one step of Undo" {
  tab = open_with([dawa], draft: "main bhi munh mein zaban rakhta hoon")
  tab.press_in(ask, "enter")
  expect shown(tab) == [offer("“munh” as muNh, and “zaban” as zabaan", khafif)]
  tab.press("tab")
  tab.press("enter")
  expect headline(tab) == "It scans in {khafif}" and tab.is_focused("Your line")
  expect taught(tab).size == 2 and not tab.is_visible(ask)
  tab.click("Undo")
  expect standings(tab) == ["Accepted", "Stumbles"] and my_words(tab) == []
}

test "with no accepted line, an offer may be in any meter" {
  tab = open_with([], draft: "jab koi dusra nahi hota")
  expect offers(tab) == [
    offer("“dusra” as duusra", khafif),
    offer("“nahi” as naahi", "Hazaj musaddas akhrab maqbūz"),
  ]
  expect standings(tab) == ["Not in the list"]
}

test "nothing is offered that would reopen a line of the poem" {
  text = "varna ham bhi aadmi the kam ke"
  if each(true, false) {
    expect offers(open_with(["ishq ne Ghaalib nikamma kar diya"], draft: text))
      == [offer("“kam” as kaam", "Ramal musaddas mahzūf")]
  } else {
    expect not offers(open_with(["kam nahi hai dard dil ka aaj bhi"], draft: text))
      .any(it => it.contains("kaam"))
  }
}

type Interruption = edit_and_put_back | choose_another | undo | other_tab

test "the offers go when the line is edited, or anything else that they rest on changes" {
  tab = open_with([dawa], draft: "hum hain mushtaq aur wo bezar")
  tab.click("Add a line")
  tab.paste("Your line", "jab koi dusra nahi hota")
  expect offers(tab).size == 1
  match Interruption.all[each(0..Interruption.all.size)] {
    :edit_and_put_back => tab.type("Your line", "jab koi dusra nahi hota")
    :choose_another => tab.click("Line 2")
    :undo => for step in ["Undo", "Redo"] { tab.click(step) }
    :other_tab => open_tab("/").click("Reopen this line")
  }

  expect tab.is_visible(ask) and tab.texts(css(".offers")) == [ask]
}

test "a yes in a tab that's behind teaches nothing" {
  tab = open_with([], draft: "jab koi dusra nahi hota")
  other = open_tab("/", browser: "other")
  other.type("Your line", "hum hain mushtaq aur wo bezar")
  expect offers(tab).size == 2
  fall_behind(tab, other)
  tab.click("Yes, I say duusra")
  expect tab.stored(:local, "notebook") == other.stored(:local, "notebook") and shown(tab) == []
  expect notices(tab)
    == ["Another tab had changed your notebook, so that wasn’t done. Try it again."]
}
