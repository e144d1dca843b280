// The dialog in which a meter is added or changed.
import widgets/dialog
import ../rules/drafting { Draft }
import ../rules/pattern
import ../rules/prosody { Meter, fits }
import ../state
import ./marks { Rhythm }

table Key | symbols: Str | label: Str {
  long    | "="          | "long"
  short   | "-"          | "short"
  either  | "x"          | "long, or short"
  pair    | "u u"        | "two shorts, or one long"
  foot    | "/"          | "next foot"
  pause   | "//"         | "pause"
}

var opened: Draft? = none

pub fn open(draft: Draft) { @opened = draft }

pub view MeterEditor() {
  if @opened is some(first) { <Form first={first} on.close={@opened = none}/> }
}

view Form(first: Draft, on.close) {
  var draft = first
  var has_tried = false
  live problem = problem_with(@draft)

  fn save() {
    @has_tried = true
    prosody = @draft.applied_to(state.poem.prosody) catch _ { return }
    if state.set_prosody(prosody) { on.close() }
  }

  title = if first.replaces is none { "Add a meter" } else { "Edit a meter" }

  <dialog.AlertDialog class="editor" aria-label={title} on.close={on.close()}>
    <form on.submit={save()}>
      <h2>{title}</h2>
      <label>"Name" <input autofocus value={edit @draft.name}/></label>
      <label>
        "Pattern"
        <input
          class="notation"
          spellcheck="false"
          autocapitalize="none"
          autocomplete="off"
          value={edit @draft.notation}
        />
      </label>
      <div class="keys">
        for key in Key.all {
          <button
            type="button"
            class="small"
            aria-label="Add {key.label}"
            on.click={@draft.notation = "{@draft.notation.trim()} {key.symbols}".trim()}
          >
            <code>{key.symbols}</code>{key.label}
          </button>
        }
      </div>
      <Preview draft={@draft}/>
      if @has_tried and @problem is some(advice) {
        <p class="alert danger" role="alert">{advice}</p>
      }
      <footer>
        <button type="button" on.click={on.close()}>"Cancel"</button>
        <button class="primary">"Save meter"</button>
      </footer>
    </form>
  </dialog.AlertDialog>
}

fn problem_with(draft: Draft) -> Text? {
  _ = draft.applied_to(state.poem.prosody) catch problem { return problem.advice() }
  none
}

// Shows what saving would do, before it's done.
view Preview(draft: Draft) {
  <div class="preview">
    if meter_in(draft) is some(meter) {
      <Rhythm places={meter.places}/>
      line = state.verse.line
      if not line.syllables.is_empty() {
        does_fit = fits(line.sounds, meter, state.poem.prosody.allowed)
        <p>"Line {state.at + 1} {if does_fit { "fits" } else { "doesn’t fit" }} this pattern."</p>
      }
      reopened = reopened_by(draft)
      if reopened > 0 {
        <p class="warning">
          "Saving will reopen {reopened.with_noun("accepted line", "accepted lines")} of this poem."
        </p>
      }
    } else {
      <p>
        "The rhythm is drawn here once the pattern can be read. You can also write 2 for long and 1 for short."
      </p>
    }
  </div>
}

fn meter_in(draft: Draft) -> Meter? {
  Meter(draft.name, pattern.parse(draft.notation) catch _ { return none })
}

fn reopened_by(draft: Draft) -> Int {
  state.poem.reopened_by(draft.applied_to(state.poem.prosody) catch _ { return 0 })
}
