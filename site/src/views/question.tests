import test_tabs { BrowserTab, css, open_tab }
import ../helpers { given, headline, meters, notices, open_with, remarks, standings, teach }
import ../verses { dawa, naadaan }

with test_tabs

test "the one deciding syllable is asked about, and the answer names the meter" {
  tab = open_tab("/")
  expect headline(tab) == "How do you say “aur”?"
  expect tab.texts(css(".leaves"))
    == ["Then it’s Mutaqārib musamman sālim", "Then it’s Mutaqārib musamman mahzūf"]
  expect tab.texts(css(".asked .verse")) == ["au", "r", "aur"]
  tab.click("In one beat: long")
  expect headline(tab) == "It scans in Mutaqārib musamman mahzūf"
  expect tab.has_text(css(".headline"), "It’s the meter of Mir’s “faqīrāna ā-e sadā kar chale”.")
  expect tab.count(css(".answer")) == 0
}

test "an accepted line carries its meter to the next, which then needs no question" {
  tab = open_tab("/")
  expect standings(tab) == ["Has a question", "Has a question", "Scans", "Not in the list"]
  tab.click("In full: long + short")
  tab.click("Accept this line")
  expect meters(tab) == ["Mutaqārib musamman sālim"]
  expect standings(tab) == ["Accepted", "Scans", "Scans", "Stumbles"]
  expect tab.value("Your line") == "a-bhī 'ishq ke im-ti-hāñ aur bhī haiñ"
  tab.click("Line 1")
  tab.click("Reopen this line")
  expect meters(tab) == []
}

test "a poet who isn't sure can leave it to a later line" {
  tab = open_tab("/")
  tab.click("Not sure: let the next line decide")
  expect meters(tab) == ["Mutaqārib musamman sālim", "Mutaqārib musamman mahzūf"]
  tab.click("Line 3")
  tab.click("Accept this line")
  expect meters(tab) == ["Mutaqārib musamman sālim"]
  expect standings(tab) == ["Accepted", "Scans", "Accepted", "Stumbles"]
}

test "Enter goes to an open question, accepts a line that scans, and does nothing otherwise" {
  tab = open_tab("/")
  tab.press_in("Your line", "enter")
  expect tab.is_focused("In full: long + short")
  tab.press("enter")
  tab.press("enter")
  tab.click("Line 4")
  tab.press("enter")
  expect standings(tab) == ["Accepted", "Scans", "Scans", "Stumbles"]
  tab.type("Your line", "ti-re sām-ne ās-māñ aur bhī haiñ")
  tab.press("enter")
  expect standings(tab) == ["Accepted", "Scans", "Scans", "Accepted", "Empty"]
}

test "an answer can be changed or taken back on its tile" {
  tab = open_tab("/")
  tab.click("In one beat: long")
  tab.click("aur long")
  tab.click("I say it in full (long + short)")
  expect headline(tab) == "It scans in Mutaqārib musamman sālim"
  tab.click("au long")
  tab.click("Whichever the meter needs")
  expect headline(tab) == "How do you say “aur”?"
}

test "her answers are shown, and can be forgotten without reopening the line" {
  tab = open_tab("/")
  tab.click("In full: long + short")
  tab.click("se short")
  tab.click("I say it clipped (short)")
  tab.click("Accept this line")
  tab.click("Line 1")
  expect tab.is_visible("You say “se” clipped, “aur” in full.")
  tab.click("Forget my answers")
  expect headline(tab) == "How do you say “aur”?" and standings(tab)[0] == "Accepted"
}

test "a nasal or an ain that decides the meter is asked about, with its own reason" {
  (ending, syllable, reason) = each(
    ("raNg bhii haiN", "“raNg”", "a nasal can be said as a full n, or only through the nose."),
    ("raNg ab ik", "“raNg”", "and its last consonant can stay or run on"),
    ("vaa'daa kar", "“vaa'” in “vaa'daa”", "An ain after a long vowel can be sounded, or lost"),
  )
  tab = open_tab("/")
  tab.type("Your line", "sitaaroN se aage jahaaN {ending}")
  expect headline(tab) == "How do you say {syllable}?" and tab.has_text(css(".headline"), reason)
  tab.click("In one beat: long")
  expect headline(tab) == "It scans in Mutaqārib musamman mahzūf"
}

// She's on her second line, and has said how she speaks the khir of aakhir.
fn open_with_khir(manner: Str) -> BrowserTab {
  tab = open_with([naadaan], draft: dawa)
  tab.click("khir short")
  tab.click("I say it {manner}")
  tab
}

fn press_after(tab: BrowserTab, before: Str, key: Str) {
  tab.press_in("Your line", "home")
  for _ in 0..before.size { tab.press("right") }
  tab.press(key)
}

test "her answer stays while she corrects the next word, even through a reload" {
  tab = open_with_khir("kept apart (long)")
  press_after(tab, "aakhir i", "backspace")
  expect notices(tab) == []
  if each(false, true) {
    tab.reload()
    tab.click("Line 2")
  }

  press_after(tab, "aakhir ", "u")
  expect tab.value("Your line") == "aakhir us dard ki dawa kya hai"
  expect given(tab) == ["You say “khir” in “aakhir” kept apart."]
  expect headline(tab) == "It stumbles in 1 place" and notices(tab) == []
}

test "she's told once when correcting the next word rules her answer out" {
  tab = open_with_khir("run on (short)")
  press_after(tab, "aakhir i", "backspace")
  expect given(tab) == []
  expect notices(tab) == ["That edit rules out your answer on “khir” in “aakhir”, so it’s dropped."]
  tab.press("u")
  expect headline(tab) == "It scans in Khafīf musaddas makhbūn"
  expect given(tab) == [] and notices(tab) == []
}

test "a break takes an answer to the next line, or tells her that it's ruled out" {
  tab = open_with_khir("run on (short)")
  is_before = each(true, false)
  tab.press_in("Your line", "home")
  tab.paste("Your line", "ab ")
  press_after(tab, if is_before { "ab " } else { "ab aakhir " }, "shift+enter")
  expect given(tab) == [] and notices(tab).size == if is_before { 0 } else { 1 }
  tab.click("Line 3")
  expect given(tab) == if is_before { ["You say “khir” in “aakhir” run on."] } else { [] }
}

test "her answer stays on its own word when she pastes a copy before it, and deletes that" {
  tab = open_with_khir("kept apart (long)")
  tab.press_in("Your line", "home")
  tab.paste("Your line", "āh ")
  tab.paste("Your line", "aakhir ")
  expect given(tab) == ["You say “khir” in “aakhir” kept apart."]
  for _ in 0.."aakhir ".size { tab.press("backspace") }
  expect tab.value("Your line") == "āh aakhir is dard ki dawa kya hai"
  expect given(tab) == ["You say “khir” in “aakhir” kept apart."] and notices(tab) == []
}

test "Undo brings back an answer that an edit ruled out, and Redo drops it with no notice" {
  tab = open_with_khir("run on (short)")
  press_after(tab, "aakhir i", "backspace")
  expect notices(tab).size == 1
  tab.click("Undo")
  expect tab.value("Your line") == dawa and given(tab) == ["You say “khir” in “aakhir” run on."]
  tab.click("Redo")
  expect tab.value("Your line") == "aakhir s dard ki dawa kya hai"
  expect given(tab) == [] and notices(tab) == []
}

test "teaching the next word can rule her answer out with no notice, and Undo brings it back" {
  tab = open_with_khir("run on (short)")
  teach(tab, "is", "kis")
  expect given(tab) == [] and notices(tab) == [] and headline(tab) == "It stumbles in 1 place"
  tab.click("Undo")
  expect given(tab) == ["You say “khir” in “aakhir” run on."]
  expect headline(tab) == "It scans in Khafīf musaddas makhbūn"
}

test "a ye that she holds makes its line stumble, even after a reload, until she forgets that" {
  tab = open_with([naadaan], draft: "vaqt achchhaa bhii aayegaa naasir")
  tab.click("ye short")
  tab.click("I say it held (long)")
  for _ in 0..2 {
    expect headline(tab) == "It stumbles in 1 place"
    expect remarks(tab)
      == ["Foot 2 “ye” in “aayegaa” is long as you say it, where the pattern has short."]
    tab.reload()
    tab.click("Line 2")
  }

  tab.click("Forget my answers")
  expect headline(tab) == "It scans in Khafīf musaddas makhbūn"
}
