import ./helpers { symbols_of, ways_of }
import ./script { Script }

fn respellings(line: Line) -> Text {
  tweaks_in(line).map(tweak => ways_with([tweak])[0].said).join(" ")
}

test "an a, i or u is doubled only if it has no vowel beside it" {
  expect respellings(Line("zamaana kya dusri")) == "zaamaana zamaanaa kyaa duusri dusrii"
  expect respellings(Line("hua koi hai aur mere āh gaii")) == ""
  expect respellings(Line("ma.alūm")) == "maa.alūm ma.aalūm"
}

test "an n is made a nasal only between a vowel and no vowel" {
  expect respellings(Line("jaan aankh kaun-se")) == "jaaN aaNkh kauN-se"
  expect respellings(Line("ne jaane jaaN jaa-n hosn jaa.n")) == ""
}

expect respellings(Line("Ankh ankh-e DIN AN")) == "aankh aNkh DIIN DIÑ AAN AÑ"
expect symbols_of(Line("DIIN DIIÑ").sounds) == "+ ="

test "the changes to one word make one way" {
  expect ways_with(tweaks_in(Line("Zaban dil"))) == ways_of("zaban=zaabaaN dil=diil")
}

test "every copy of a word is left alone, if one has an answer or it's taught" {
  expect respellings(Line("ka dil-e Ka ki").answered(3, :long).answered(2, :long)) == "diil kii"
  script = Script("kam dil", ways: ways_of("kam=kaam"), as_spelled: each([], [0]))
  expect respellings(Line.restored(script, [])) == "diil"
}
