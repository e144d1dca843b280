// The notebook in the browser's storage, and the line that's being worked on.
import storage
import ./rules/classical { classical }
import ./rules/examples
import ./rules/notebook { Notebook }
import ./rules/poem { Poem }
import ./rules/sound { Length }
import ./rules/verdict { judge }

live store = storage.slot("notebook", Notebook(classical(), examples.beyond_the_stars))
var chosen: Size = 0

pub live notebook = @store.value
pub live saved_poem = @notebook.poems[@notebook.open]
pub live poem = @notebook.poem()
pub live verdicts = List.filled_by(@poem.verses.size, index => judge(@poem, index))

// The poem may have been shortened since a line was chosen, perhaps in another tab.
pub live at = min(@chosen, @poem.verses.size - 1)
pub live verse = @poem.verses[@at]
pub live verdict = @verdicts[@at]

pub fn choose(index: Size) { @chosen = index }

// Changes the poem at the chosen line.
fn change_poem(change: pure fn(edit Poem, Size)) {
  index = @at
  @store.change(saved => {
    var newest = saved.poem()
    if index >= newest.verses.size { return }
    change(edit newest, index)
    saved.keep(newest)
  })
}

pub fn write(text: Str) { change_poem((edit it, index) => it.rewrite(index, text)) }

pub fn answer(syllable: Size, length: Length?) {
  change_poem((edit it, index) => it.answer(index, syllable, length))
}

// Goes on to the next line that isn't accepted, or else to a new one.
pub fn accept() {
  change_poem((edit it, index) => {
    if it.accept(index) and it.verses[index..].all(later => later.is_accepted) {
      it.insert(it.verses.size, "")
    }
  })

  @chosen = @at + (@poem.verses[@at..].find_where(later => not later.is_accepted) else 0)
}

pub fn reopen() { change_poem((edit it, index) => it.reopen(index)) }
