// Says which taught words a line uses, and lets her have any of them read as it's spelled.
import ../rules/script { Script }
import ../state

pub view TaughtWords(script: Script) {
  if script.taught.is_empty() { return }
  <ul class="taught" aria-label="Your words in this line">
    for index, it in script.taught key index {
      is_as_spelled = script.as_spelled.has(it.word.from)
      <li>
        <span id="taught-{index}">
          "{name_of(script, index)} is read as {if is_as_spelled { "spelled" } else { it.said }}."
        </span>" "
        <button
          class="link"
          aria-describedby="taught-{index}"
          on.click={state.switch_word(it.word.from, not is_as_spelled)}
        >
          "Read it as {if is_as_spelled { it.said } else { "spelled" }} here"
        </button>
      </li>
    }
  </ul>
}

// Copies that are typed alike are told apart by their order in the line.
fn name_of(script: Script, index: Size) -> Text {
  text = script.taught[index].word.text
  copies = script.taught.count(it => it.word.text == text)
  if copies == 1 { return "“{text}”" }
  "“{text}” ({script.taught[..=index].count(it => it.word.text == text)} of {copies})"
}
