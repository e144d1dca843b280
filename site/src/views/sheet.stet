// The whole poem, in couplets, with the meter that it carries.
import icons { Icon }
import ../rules/couplets { starts_couplet }
import ../state
import ./focus { return_to_line }
import ./marks { Rhythm }
import ./status { StatusIcon, status_of }

pub view Sheet() {
  <section class="panel sheet" aria-label="The poem">
    <input
      id="title"
      key={state.title_key}
      class="title verse"
      aria-label="Title"
      placeholder="Untitled poem"
      value={state.saved_poem.title}
      on.input={state.set_title(value)}
    />
    if not state.saved_poem.note.is_empty() { <p class="note">{state.saved_poem.note}</p> }
    <ol class="lines">
      for index in 0..state.poem.verses.size { <Row index={index}/> }
    </ol>
    <button class="ghost small add" on.click={add_line()}>
      <Icon name={icons.plus}/>"Add a line"
    </button>
    <CarriedMeter/>
  </section>
}

view Row(index: Size) {
  verse = state.poem.verses.get(index) else return
  verdict = state.verdicts.get(index) else return
  status = status_of(verdict, verse.is_accepted)

  <li class.second-line={not starts_couplet(index)}>
    <button
      class="plain"
      aria-label="Line {index + 1}"
      aria-describedby="words-{index} status-{index}"
      aria-current={if index == state.at { "true" } else { "false" }}
      on.click={choose(index)}
    >
      <span class="line-number">{index + 1}</span>
      <span class="verse" id="words-{index}">{verse.line.text}</span>
      <small class="standing {status.tone}" id="status-{index}">
        <StatusIcon status={status}/>{status.label}
      </small>
    </button>
  </li>
}

fn choose(index: Size) {
  state.choose(index)
  return_to_line()
}

fn add_line() {
  state.add_line()
  Window.focus("line")
}

view CarriedMeter() {
  <div class="carried">
    <h3 class="eyebrow">"The poem’s meter"</h3>
    if not state.poem.has_meter() {
      <p class="muted">"Not set yet. The first line that you accept sets it for the rest."</p>
    } else {
      meters = state.poem.meters()
      if meters.size > 1 {
        <p class="muted">"Each of these fits every accepted line. A later line may decide."</p>
      }
      for meter in meters {
        <div class="meter">
          <strong class="verse">{meter.name}</strong><Rhythm places={meter.places}/>
        </div>
      }
    }
  </div>
}
