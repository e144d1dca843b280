// The notebook in the browser's storage, the line that's being worked on, and Undo.
import storage
import extra/undo
import widgets/dialog
import widgets/toasts
import ./rules/change { Change, apply, changes_reading, spares_words }
import ./rules/classical { classical }
import ./rules/couplets { couplet_start }
import ./rules/examples
import ./rules/notebook { Notebook, SavedPoem }
import ./rules/offer { Offer, offers_for }
import ./rules/poem { has_words }
import ./rules/prosody { Prosody }
import ./rules/sound { Length }
import ./rules/verdict { judge, nearest_meters }
import ./rules/ways { Way }
import ./rules/wording { lines_reopened, loss_notice }

data Snapshot { notebook: Notebook, chosen: Size }

// A run of keystrokes in one field is undone as one step.
type Field = line | title

// Undo would erase what another tab has just saved, and so might a yes to an earlier question. So
// both are forgotten when that happens.
live store = storage.slot(
  "notebook",
  Notebook(classical(), examples.beyond_the_stars),
  on.outside_change: forget_the_past(),
)

// Her first change puts an unreadable text aside, so the need to tell her is saved by itself.
live unread_notice = storage.slot("unread_notice", false, shows_notice: false)

var chosen: Size = 0
var history = undo.History<Snapshot>.new(max_steps: 200)
var typing_in: Field? = none

// How often lines or poems may have moved or changed, other than by her typing in one field.
var shuffles = 0

// The notebook as it was when she chose to delete its open poem.
var asked_about: Notebook? = none

// What she has been offered for the chosen line, since it or the notebook last changed.
pub var offers: List<Offer>? = none

pub live notebook = @store.value
pub live saved_poem = @notebook.poems[@notebook.open]
pub live poem = @notebook.poem()
pub live verdicts = List.filled_by(@poem.verses.size, index => judge(@poem, index))

// The poem may have been shortened since a line was chosen, perhaps in another tab.
pub live at = min(@chosen, @poem.verses.size - 1)
pub live verse = @poem.verses[@at]
pub live verdict = @verdicts[@at]

// The browser keeps a field's own steps to undo, and would replay them on whatever the field came
// to show. So a field is made anew whenever its key changes.
pub live title_key = (@shuffles, @notebook.open)
pub live line_key = (@shuffles, @notebook.open, @at)

pub live nearest = if @verdict == :unlisted {
  nearest_meters(@verse.line.sounds, @poem.prosody)
} else {
  []
}

pub live can_move = has_words(@poem.couplet_at(@at))
pub live can_undo = @history.can_undo()
pub live can_redo = @history.can_redo()
pub live shows_unread_notice = @unread_notice.value

task watch_for_unreadable {
  run while @store.is_unreadable

  set_unread_notice(true)
}

pub fn set_unread_notice(is_shown: Bool) { @unread_notice.set(is_shown) }

// Makes a change that leaves every line's words as they are, and her ways of saying them.
fn change(made: Change, field: Field? = none) -> ignorable Bool {
  proved require spares_words(made) and not changes_reading(made)

  save(made, field)
}

fn change_reading(made: Change) -> ignorable Bool {
  proved require spares_words(made)

  save(made, none)
}

// Returns false if it's refused. Turning to another poem isn't a step to undo.
fn save(made: Change, field: Field?) -> ignorable Bool {
  before = Snapshot { notebook: @notebook, chosen: @at }
  var changed = copy @notebook
  ruled_out = apply(edit changed, made)
  loss = loss_notice(@verse.line, ruled_out)
  if not replace_notebook(changed, taken_back_by: "Undo") { return false }
  if loss is some(notice) { toasts.show(notice, kind: :warning) }

  if field is none and not spares_words(made) { note_shuffle() }
  if changed != before.notebook and made is not :open_poem(_) {
    if field is none or field != @typing_in { @history.record(before) }
    @typing_in = field
  }

  true
}

// A change and its step to undo both come from what this tab shows. If another tab has saved since,
// either could erase work that she hasn't seen here, so this only brings the tab up to date.
fn replace_notebook(next: Notebook, taken_back_by: Str) -> Bool {
  shown = @notebook
  @offers = none
  catch_up()
  is_saved = @store.change(saved => {
    if saved != shown { return false }
    saved = copy next
    true
  })

  if not is_saved {
    say_refused()
  } else if lines_reopened(shown, next) is some(lines) {
    // They may be in any poem, so she can't be left to see it for herself.
    toasts.show("That reopened {lines}. {taken_back_by} takes it back.", kind: :warning)
  }

  is_saved
}

// A text that was damaged just now would otherwise be put aside before the task could see it.
fn catch_up() {
  was_unreadable = @store.is_unreadable
  @store.read_again()
  if @store.is_unreadable and not was_unreadable { set_unread_notice(true) }
}

fn say_refused() {
  toasts.show(
    "Another tab had changed your notebook, so that wasn’t done. Try it again.",
    kind: :warning,
  )
}

pub fn go_back() {
  var now = Snapshot { notebook: @notebook, chosen: @at }
  if @history.undo(edit now) { restore(now, taken_back_by: "Redo") }
}

pub fn go_forward() {
  var now = Snapshot { notebook: @notebook, chosen: @at }
  if @history.redo(edit now) { restore(now, taken_back_by: "Undo") }
}

fn restore(snapshot: Snapshot, taken_back_by: Str) {
  if not replace_notebook(snapshot.notebook, taken_back_by) { return }
  note_shuffle()
  choose(snapshot.chosen)
}

fn forget_the_past() {
  @asked_about = none
  @offers = none
  @history.clear()
  @typing_in = none
  note_shuffle()
}

fn note_shuffle() {
  @shuffles += 1
  keep_focus()
}

// If the field that she's in is made anew, she goes on typing in the new one.
fn keep_focus() {
  for (id, has_focus) in Window.find("#line, #title", "id") {
    if has_focus { Window.focus(id) }
  }
}

pub fn choose(index: Size) {
  @chosen = index
  @offers = none
  @typing_in = none
  keep_focus()
}

pub fn write(text: Str, after_caret: Size) {
  save(:line(@at, :write(text, after_caret)), if text.has('\n') { none } else { :line })
}

pub fn answer(syllable: Size, length: Length?) { change(:line(@at, :answer(syllable, length))) }

pub fn forget_answers() { change(:line(@at, :forget_answers)) }

pub fn switch_word(from: Size, is_as_spelled: Bool) {
  change_reading(:line(@at, :switch_word(from, is_as_spelled)))
}

// Goes on to the next line that isn't accepted, or else to a new one.
pub fn accept() {
  change(:line(@at, :accept))
  choose(@at + (@poem.verses[@at..].find_where(later => not later.is_accepted) else 0))
}

pub fn reopen() { change(:line(@at, :reopen)) }

// An empty last line is used again, so that they don't pile up.
pub fn add_line() {
  if @poem.verses.last()?.line.text != "" { change(:line(@at, :add_line)) }
  choose(@poem.verses.size - 1)
}

pub fn remove_line() {
  save(:line(@at, :remove), none)
  choose(@at)
}

// If `to` is just past the last poem, the couplet goes to a new one.
pub fn move_couplet(to: Size) {
  (from, couplet) = (couplet_start(@at), copy @poem.couplet_at(@at))
  if not @can_move or not save(:move_couplet(@at, to), none) { return }
  choose(min(from, @poem.verses.size - 1))

  moved = "The couplet is moved to “{@notebook.poems[to].short_heading()}”."
  reopened = @notebook.reopened_by_move(couplet, to)
  if reopened == 0 { return toasts.show(moved) }
  lines = reopened.with_noun("line that doesn’t", "lines that don’t")
  toasts.show(
    "{moved} That reopened {lines} fit that poem’s meter. Undo takes it back.",
    kind: :warning,
  )
}

pub fn set_title(title: Str) { change(:set_title(title), field: :title) }

pub fn open_poem(index: Size) {
  change(:open_poem(index))
  choose(0)
}

pub fn add_poem(added: SavedPoem) {
  change(:add_poem(added))
  choose(0)
}

pub action remove_poem() {
  skip if running

  @asked_about = @notebook
  if not @saved_poem.is_blank() {
    is_confirmed = await dialog.confirm(
      "Delete “{@saved_poem.short_heading()}”?",
      detail: "Undo works for now, but the poem can’t be brought back once the page is closed or reloaded.",
      accept: "Delete",
      is_destructive: true,
    )
    if not is_confirmed { return }
  }

  if @asked_about != @notebook { return say_refused() }
  if save(:remove_poem, none) {
    choose(0)
    toasts.show("The poem is deleted. Undo brings it back.")
  }
}

pub fn set_prosody(prosody: Prosody) -> ignorable Bool { change(:set_prosody(prosody)) }

pub fn find_offers() { @offers = offers_for(@poem, @at) }

pub fn teach(ways: [Way]) -> ignorable Bool { change_reading(:teach(ways)) }

pub fn forget_way(word: Str) { change_reading(:forget_way(word)) }
