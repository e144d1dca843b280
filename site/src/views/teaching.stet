// The dialog in which she gives her way of saying a word, and the menu that leads to it.
import icons { Icon }
import widgets/dialog
import widgets/menus
import ../rules/line { Line }
import ../rules/ways { way_for, way_of }
import ../rules/words { distinct_words }
import ../state
import ./sample { Sample }

var opened: Text? = none

pub fn open(word: Str) { @opened = word }

pub view TeachMenu() {
  live words = distinct_words(state.verse.line.text)

  <menus.Menu disabled={@words.is_empty()}>
    view label() { <Icon name={icons.speech}/>"Teach a word" }
    for word in @words key word.from {
      <menus.MenuItem on.click={open(word.text)}>{word.text}</menus.MenuItem>
    }
  </menus.Menu>
}

pub view WayEditor() {
  if @opened is some(word) { <WayForm word={word} on.close={@opened = none}/> }
}

view WayForm(word: Str, on.close) {
  var typed: Text = way_of(state.notebook.ways, word) else word
  var has_tried = false
  live refusal = refusal_of(word, @typed)

  fn save() {
    @has_tried = true
    way = way_for(word, @typed) catch _ { return }
    if state.teach([way]) { on.close() }
  }

  <dialog.AlertDialog class="teaching" aria-label="Teach “{word}”" on.close={on.close()}>
    <form on.submit={save()}>
      <h2>"How do you say “{word}”?"</h2>
      <label>
        "Your way"
        <input
          class="verse"
          autofocus
          spellcheck="false"
          autocapitalize="none"
          autocomplete="off"
          aria-describedby="way-hint"
          value={edit @typed}
        />
      </label>
      <p class="muted" id="way-hint">
        "Spell it as “How to type” explains, as in naa-daaN for nadan. It will be read this way in every poem, and your text stays as you typed it."
      </p>
      if @refusal is some(advice) {
        if @has_tried {
          <p class="alert danger" role="alert">{advice}</p>
        } else {
          <p class="pending">{advice}</p>
        }
      } else {
        <Sample line={Line(@typed)}/>
      }
      <footer>
        <button type="button" on.click={on.close()}>"Cancel"</button>
        <button class="primary">"Save my way"</button>
      </footer>
    </form>
  </dialog.AlertDialog>
}

fn refusal_of(word: Str, typed: Str) -> Text? {
  _ = way_for(word, typed) catch refusal { return refusal.advice() }
  none
}
