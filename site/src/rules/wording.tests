expect named(Line("dil-e nādāñ, hai"), 1) == "“e” in “dil-e”"
expect named(Line("dil-e nādāñ, hai"), 2) == "“nā” in “nādāñ”"
expect named(Line("dil-e nādāñ, hai"), 4) == "“hai”"

test "each way of saying a doubtful syllable has its own words" {
  manners = Line("hai aur yaar ab").syllables[..3].map(syllable => {
    syllable.sound.lengths.map(length => manner(syllable, length)).join(" or ")
  })

  expect manners == ["Held or Clipped", "In full or In one beat", "Kept apart or Run on"]
}

test "a nasal before g has words for each of its readings, and a reason that covers them" {
  syllables = Line("raNg gul raNg-e raNg ab").syllables.filter(it => it.text == "raNg")
  expect syllables.map(it => it.sound.lengths.map(length => manner(it, length)).join(" or "))
    == ["In full or In one beat", "Held or Clipped", "In full or In one beat or Clipped"]
  expect syllables.filter_map(it => it.doubt?.name) == ["nasal", "nasal", "grafted_nasal"]
}

expect Line("jaaeNge haNgaama vaa'de").syllables.filter_map(it => it.doubt?.name)
  == ["future", "word_ending", "nasal", "word_ending", "ain", "word_ending"]

expect loss_notice(Line("hai dil-e"), [
  Answer { at: 2, length: :long },
  Answer { at: 0, length: :long },
]) == "That edit rules out your answers on “hai” and “e” in “dil-e”, so they’re dropped."
