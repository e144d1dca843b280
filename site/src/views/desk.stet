// The line that's being worked on.
import ../state
import ./findings { Findings }

pub view Desk() {
  <section class="panel desk" aria-label="The chosen line">
    <label class="eyebrow" for="line">
      "Couplet {state.at / 2 + 1}, {if state.at % 2 == 0 { "first" } else { "second" }} line"
    </label>
    <textarea
      id="line"
      class="verse"
      rows="1"
      aria-label="Your line"
      placeholder="dil-e naa-daaN tu-jhe hu-aa kyaa hai"
      spellcheck="false"
      autocapitalize="none"
      autocomplete="off"
      value={state.verse.line.text}
      on.input={state.write(value)}
    ></textarea>
    <Findings line={state.verse.line} verdict={state.verdict}/>
  </section>
}
