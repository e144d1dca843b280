// The words that she has taught, to change or forget.
import fields
import icons { Icon }
import extra/data_table
import ../rules/ways { alphabetical }
import ../state
import ./teaching

pub data WordRow { word: Text, said: Text }
pub WordRow is fields.Fields

pub view MyWords() {
  live rows =
    alphabetical(state.notebook.ways).map(way => WordRow { word: way.word, said: way.said })
  live columns = [
    data_table.column("word", "Word", sortable: false),
    data_table.column("said", "Your way", sortable: false),
    data_table.actions_column("Actions", width: 124),
  ]
  live table = data_table.table(@rows, row => row.word, @columns, is_paged: false)

  // It takes the focus from the button of a word that she forgets.
  <section class="panel stack my-words" id="my-words" aria-label="My words" tabindex="-1">
    if @rows.is_empty() {
      <p class="empty">
        "No words yet. Under Check, choose a line, press “Teach a word”, and spell the word as you say it."
      </p>
      return
    }
    <h2>{@rows.size.with_noun("word", "words")}</h2>
    <p class="muted">
      "In every poem, these are read as if you’d typed your way. Your text stays as it is."
    </p>
    <data_table.Table table={@table} label="Taught words">
      view cell(row, field) {
        match field {
          "word" => <span class="verse word">{row.word}</span>
          "said" => <span class="verse said">{row.said}</span>
          else => <Actions word={row.word}/>
        }
      }
    </data_table.Table>
  </section>
}

view Actions(word: Str) {
  <span class="actions">
    <button
      class="ghost icon small"
      aria-label="Change {word}"
      title="Change"
      on.click={teaching.open(word)}
    >
      <Icon name={icons.pencil}/>
    </button>
    <button
      class="ghost icon small"
      aria-label="Forget {word}"
      title="Forget"
      on.click={forget(word)}
    >
      <Icon name={icons.trash_2}/>
    </button>
  </span>
}

fn forget(word: Str) {
  state.forget_way(word)
  Window.focus("my-words")
}
