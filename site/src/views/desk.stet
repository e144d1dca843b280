// The line that's being worked on.
import icons { Icon }
import ../rules/couplets { couplet_number, starts_couplet }
import ../rules/drafting { Draft, draft_of, rhythm_of }
import ../rules/verdict { Comparison }
import ../rules/wording { answers_given }
import ../state
import ./editor
import ./findings { Findings }
import ./focus { return_to_line }
import ./legend { Legend }
import ./moving { MoveMenu }
import ./offers { Offers }
import ./taught { TaughtWords }
import ./teaching { TeachMenu }

pub view Desk() {
  which = if starts_couplet(state.at) { "first" } else { "second" }

  <section class="panel desk" aria-label="The chosen line">
    <label class="eyebrow" for="line">"Couplet {couplet_number(state.at)}, {which} line"</label>
    <LineField on.enter={go_on()}/>
    <Findings line={state.verse.line} verdict={state.verdict}/>
    if state.verdict is :scans(..) | :stumbles(..) | :unlisted { <Legend/> }
    <TaughtWords script={state.verse.line.script}/>
    if not state.verse.line.answers.is_empty() {
      <p class="given">
        <span>"You say {answers_given(state.verse.line)}."</span>" "
        <button class="link" on.click={state.forget_answers()}>"Forget my answers"</button>
      </p>
    }
    if state.verdict is :stumbles(..) | :unlisted { <Offers/> }
    <footer class="row">
      <Acceptance/>
      <TeachMenu/>
      <div class="row end">
        <MoveMenu/>
        <button
          class="ghost"
          disabled={state.poem.verses.size == 1 and state.verse.line.text.is_empty()}
          on.click={state.remove_line()}
        >
          <Icon name={icons.trash_2}/>"Remove this line"
        </button>
      </div>
    </footer>
  </section>
}

view LineField(on.enter) {
  // Her typing ends at the caret, so the text after it is as it was. That lets her answers stay on
  // the right one of two like words.
  fn write(text: Str, caret: Int?) {
    state.write(text, after_caret: text.size - (caret else text.size))
  }

  <textarea
    id="line"
    key={state.line_key}
    class="verse"
    rows="1"
    aria-label="Your line"
    placeholder="Type a line, or paste a whole poem"
    spellcheck="false"
    autocapitalize="none"
    autocomplete="off"
    value={state.verse.line.text}
    on.input={write(value, event.selection?.1)}
    on.keydown.enter.prevent={on.enter()}
  ></textarea>
}

view Acceptance() {
  if state.verse.is_accepted {
    <span class="badge success">"Accepted"</span>
    <button on.click={state.reopen()}>"Reopen this line"</button>
  } else if state.verdict is :scans(_, question) {
    <button class.primary={question is none} on.click={accept()}>
      if question is none { "Accept this line" } else { "Not sure: let the next line decide" }
    </button>
  } else if state.verdict is :unlisted {
    <button on.click={list_rhythm(state.nearest.first())}>"Add its rhythm to the list"</button>
  } else if state.verdict is :stumbles(against, _) {
    <button on.click={editor.open(draft_of(against.meter))}>"Edit this meter’s pattern"</button>
  }
}

// Enter doesn't skip a question, but takes her to it.
fn go_on() {
  if state.verdict is not :scans(_, question) { return }
  if question is none { accept() } else { Window.focus("answer-0") }
}

fn accept() {
  state.accept()
  return_to_line()
}

fn list_rhythm(nearest: read Comparison?) {
  editor.open(Draft {
    notation: rhythm_of(state.verse.line.sounds, nearest, state.poem.prosody.allowed),
  })
}
