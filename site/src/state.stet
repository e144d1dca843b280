// The notebook in the browser's storage, the line that's being worked on, and Undo.
import storage
import extra/undo
import ./rules/classical { classical }
import ./rules/examples
import ./rules/notebook { Notebook, SavedPoem }
import ./rules/poem { Poem }
import ./rules/prosody { Prosody }
import ./rules/sound { Length }
import ./rules/verdict { judge, nearest_meters }

data Snapshot { notebook: Notebook, chosen: Size }

// A run of keystrokes in one field is undone as one step.
type Field = line | title

// Undo would erase what another tab has just saved, so the history goes when that happens.
live store = storage.slot(
  "notebook",
  Notebook(classical(), examples.beyond_the_stars),
  on.outside_change: forget_history(),
)

var chosen: Size = 0
var history = undo.History<Snapshot>.new(max_steps: 200)
var typing_in: Field? = none

pub live notebook = @store.value
pub live saved_poem = @notebook.poems[@notebook.open]
pub live poem = @notebook.poem()
pub live verdicts = List.filled_by(@poem.verses.size, index => judge(@poem, index))

// The poem may have been shortened since a line was chosen, perhaps in another tab.
pub live at = min(@chosen, @poem.verses.size - 1)
pub live verse = @poem.verses[@at]
pub live verdict = @verdicts[@at]

pub live nearest = if @verdict == :unlisted {
  nearest_meters(@verse.line.sounds, @poem.prosody)
} else {
  []
}

pub live can_undo = @history.can_undo()
pub live can_redo = @history.can_redo()

fn change(make_change: pure fn(edit Notebook), field: Field? = none) {
  before = Snapshot { notebook: @notebook, chosen: @at }
  @store.change(saved => make_change(edit saved))
  if @notebook == before.notebook { return }
  if field is none or field != @typing_in { @history.record(before) }
  @typing_in = field
}

// Changes the open poem at the chosen line.
fn change_poem(make_change: pure fn(edit Poem, Size), field: Field? = none) {
  index = @at
  change(field: field, saved => {
    var newest = saved.poem()
    if index >= newest.verses.size { return }
    make_change(edit newest, index)
    saved.keep(newest)
  })
}

pub fn go_back() {
  var now = Snapshot { notebook: @notebook, chosen: @at }
  if @history.undo(edit now) { restore(now) }
}

pub fn go_forward() {
  var now = Snapshot { notebook: @notebook, chosen: @at }
  if @history.redo(edit now) { restore(now) }
}

fn restore(snapshot: Snapshot) {
  @store.set(snapshot.notebook)
  choose(snapshot.chosen)
}

fn forget_history() {
  @history.clear()
  @typing_in = none
}

pub fn choose(index: Size) {
  @chosen = index
  @typing_in = none
}

// Several lines that are pasted at once each get a place of their own.
pub fn write(text: Str) {
  if not text.has('\n') {
    return change_poem((edit it, index) => it.rewrite(index, text), field: :line)
  }

  lines = text.lines().filter(line => not line.is_blank())
  change_poem((edit it, index) => {
    it.rewrite(index, lines.first() else "")
    for offset in 1..lines.size { it.insert(index + offset, lines[offset]) }
  })
}

pub fn answer(syllable: Size, length: Length?) {
  change_poem((edit it, index) => it.answer(index, syllable, length))
}

pub fn forget_answers() {
  change_poem((edit it, index) => {
    for given in copy it.verses[index].line.answers { it.answer(index, given.at, none) }
  })
}

// Goes on to the next line that isn't accepted, or else to a new one.
pub fn accept() {
  change_poem((edit it, index) => {
    if it.accept(index) and it.verses[index..].all(later => later.is_accepted) {
      it.insert(it.verses.size, "")
    }
  })

  choose(@at + (@poem.verses[@at..].find_where(later => not later.is_accepted) else 0))
}

pub fn reopen() { change_poem((edit it, index) => it.reopen(index)) }

// An empty last line is used again, so that they don't pile up.
pub fn add_line() {
  if @poem.verses.last()?.line.text != "" {
    change_poem((edit it, _) => it.insert(it.verses.size, ""))
  }

  choose(@poem.verses.size - 1)
}

pub fn remove_line() {
  change_poem((edit it, index) => it.remove(index))
  choose(@at)
}

pub fn set_title(title: Str) {
  change(saved => saved.poems[saved.open].title = title, field: :title)
}

pub fn open_poem(index: Size) {
  @store.change(saved => if index < saved.poems.size { saved.open = index })
  choose(0)
}

pub fn add_poem(added: SavedPoem) {
  change(saved => saved.add_poem(added))
  choose(0)
}

pub fn remove_poem() {
  change(saved => saved.remove_open_poem())
  choose(0)
}

pub fn set_prosody(prosody: Prosody) { change(saved => saved.change_list(prosody)) }
