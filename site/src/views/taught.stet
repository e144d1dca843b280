// Says which taught words a line uses.
import ../rules/script { Script }

pub view TaughtWords(script: Script) {
  if script.taught.is_empty() { return }
  <ul class="taught" aria-label="Your words in this line">
    for index, it in script.taught key index {
      <li><span>"“{it.word.text}” is read as {it.said}."</span></li>
    }
  </ul>
}
