expect named(Line("dil-e nādāñ, hai"), 1) == "“e” in “dil-e”"
expect named(Line("dil-e nādāñ, hai"), 2) == "“nā” in “nādāñ”"
expect named(Line("dil-e nādāñ, hai"), 4) == "“hai”"

test "each way of saying a doubtful syllable has its own words" {
  manners = Line("hai aur yaar ab").syllables[..3].map(syllable => {
    syllable.sound.lengths.map(length => manner(syllable, length)).join(" or ")
  })

  expect manners == ["Held or Clipped", "In full or In one beat", "Kept apart or Run on"]
}
