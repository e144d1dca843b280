import test_tabs { css, open_tab, role }
import ../helpers {
  headline, lines, my_words, notices, open_with, open_with_saved, standings, teach,
}

with test_tabs

test "her words are listed alphabetically, and can be changed or forgotten" {
  tab = open_tab("/")
  tab.type("Your line", "Zara 'ishq āh")
  for (word, way) in [("Zara", "zaraa"), ("'ishq", "ishq"), ("āh", "aa")] { teach(tab, word, way) }
  tab.reload()
  expect my_words(tab) == ["āh aa", "'ishq ishq", "zara zaraa"]
  tab.click("My words")
  tab.click("Change zara")
  expect tab.value("Your way") == "zaraa"
  tab.type("Your way", "zar-raa")
  tab.click("Save my way")
  tab.press_in("Forget āh", "enter")
  expect tab.is_focused(css("#my-words"))
  expect my_words(tab) == ["'ishq ishq", "zara zar-raa"]
  tab.click("Undo")
  expect my_words(tab) == ["āh aa", "'ishq ishq", "zara zar-raa"]
  tab.click("Undo")
  expect my_words(tab) == ["āh aa", "'ishq ishq", "zara zaraa"]
}

test "a way isn't looked up in turn, and forgetting it reopens the line that needed it" {
  tab = open_with([], draft: "umeed ummeed")
  teach(tab, "umeed", "ummeed")
  teach(tab, "ummeed", "u-miid")
  tab.type("Your line", "koi umeed bar nahi aati")
  expect headline(tab) == "It scans in Khafīf musaddas makhbūn"
  tab.click("Accept this line")
  tab.click("My words")
  tab.click("Forget umeed")
  expect notices(tab) == ["That reopened 1 line in “koi umeed bar nahi aati”. Undo takes it back."]
}

test "a notebook from before words could be taught opens as it did, and she's told how to teach one" {
  tab = open_with_saved(
    `{"meters":[{"name":"Khafīf musaddas makhbūn","notation":"x - = = / - = - = / u u ="}],"allowed":["short_for_long","long_for_pair","long_ending","spare_at_end","spare_at_pause"],"poems":[{"title":"Dard","note":"","lines":[{"text":"dar-d-e dil kii da-vaa na-hiiN ko-ii","answers":[{"at":8,"length":"long"}],"is_accepted":true},{"text":"dil-e-nadan tujhe hua kya hai","answers":[],"is_accepted":false}]}],"open":0}`
  )
  expect lines(tab) == ["dar-d-e dil kii da-vaa na-hiiN ko-ii", "dil-e-nadan tujhe hua kya hai"]
  expect standings(tab) == ["Accepted", "Stumbles"]
  expect tab.is_visible("You say “hiiN” in “na-hiiN” held.")
  expect tab.count(role(:alert)) == 0 and notices(tab) == [] and my_words(tab) == []
  tab.click("My words")
  expect tab.has_text(css(".empty"), "press “Teach a word”")
}
