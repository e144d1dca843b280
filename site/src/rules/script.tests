import ./helpers { ways_of }

fn spoken(text: Str, ways: Str, as_spelled: [Size] = []) -> Text {
  Script(text, ways: ways_of(ways), as_spelled: as_spelled).spoken
}

test "a word is matched whole and exactly, but for a capital first letter and quotes" {
  expect spoken("Nadan, 'nadan' nadan-e dil nadani na-dan NADAN 'nadan", "nadan=naa-daaN")
    == "naa-daaN, 'naa-daaN' naa-daaN-e dil nadani na-dan NADAN 'nadan"
  expect spoken("ma.alūm ma alūm ma-alūm", "ma.alūm=ma'-luum") == "ma'-luum ma alūm ma-alūm"
}

test "a way is never looked up in turn" {
  expect spoken("umeed ummeed", "umeed=ummeed ummeed=u-miid") == "ummeed u-miid"
  expect spoken("karobar kaar", "karobar=kaar-o-baar kaar=kar") == "kaar-o-baar kar"
}

test "a word is read as spelled just where she says so" {
  expect spoken("kam kam kam", "kam=kaam", as_spelled: [4]) == "kaam kam kaam"
  expect Script("kam dil", ways: ways_of("kam=kaam"), as_spelled: [1, 4, 99]).as_spelled == []
}

test "what's spoken is traced back to her text" {
  script = Script("kam se aashiqui-e dil", ways: ways_of("kam=kaam aashiqui=ishq"))
  expect script.spoken == "kaam se ishq-e dil"
  expect script.origin_of(0, 4) == Origin { from: 0, to: 3, ways: ["kaam"] }
  expect script.origin_of(5, 2) == Origin { from: 4, to: 6 }
  expect script.origin_of(9, 2) == Origin { from: 7, to: 15, ways: ["ishq"], within: 1 }
  expect script.origin_of(8, 6) == Origin { from: 7, to: 17, ways: ["ishq"] }
  expect script.origin_of(15, 3) == Origin { from: 18, to: 21 }
}
