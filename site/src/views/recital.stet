// The sheet to read from at the gathering: her own words, with the rhythm marked over them.
import icons { Icon }
import widgets/toasts
import ../rules/chart { weights_in }
import ../rules/couplets { written_couplets }
import ../rules/line { Line }
import ../rules/pieces { Piece, pieces_of }
import ../rules/scansion { Placing }
import ../state
import ./marks { Rhythm }
import ./status { status_of }

pub view Recital() {
  var shows_marks = true
  live couplets = written_couplets(state.poem.verses.map(verse => verse.line.text))
  live written = state.poem.verses.filter(verse => not verse.line.text.is_blank())
  live accepted = @written.count(verse => verse.is_accepted)

  <section class="panel recital" class.bare={not @shows_marks} aria-label="The reading sheet">
    if @written.is_empty() {
      <p class="empty">
        "Nothing to recite yet. Type a line under Check, and it will be set out here."
      </p>
      return
    }
    <div class="row tools">
      <label>
        <input type="checkbox" role="switch" checked={edit @shows_marks}/>"Mark the rhythm"
      </label>
      <button class="end" on.click={copy_poem(@couplets)}>
        <Icon name={icons.clipboard_copy}/>"Copy"
      </button>
      <button on.click={Window.print()}><Icon name={icons.printer}/>"Print"</button>
    </div>
    <header>
      <h2>{state.saved_poem.heading()}</h2>
      if state.poem.has_meter() and state.poem.meters() is [meter] {
        <p class="verse">{meter.name}</p>
        <Rhythm places={meter.places}/>
      }
    </header>
    <ol>
      for couplet in @couplets key couplet[0] {
        for index in couplet {
          <Row index={index} ends_couplet={couplet.last() == index}/>
        }
      }
    </ol>
    <p class="tally">
      if @accepted == @written.size {
        "Every line is accepted. Irshād!"
      } else {
        "Lines accepted: {@accepted} of {@written.size}."
      }
    </p>
    if @shows_marks and @accepted > 0 {
      <p class="key">"Say the "<span class="clipped">"highlighted"</span>" syllables lightly."</p>
    }
  </section>
}

// Only an accepted line with one meter has a reading that's settled enough to mark.
view Row(index: Size, ends_couplet: Bool) {
  verse = state.poem.verses.get(index) else return
  verdict = state.verdicts.get(index) else return

  <li class.ends-couplet={ends_couplet}>
    if verse.is_accepted and verdict is :scans([only], _) {
      <MarkedLine line={verse.line} placings={only.placings}/>
    } else {
      <p class="verse words">{verse.line.text}</p>
      <small>
        if verse.is_accepted {
          "Accepted, but its meter is undecided"
        } else {
          "Not accepted yet · {status_of(verdict, false).label}"
        }
      </small>
    }
  </li>
}

view MarkedLine(line: Line, placings: [Placing]) {
  <p class="verse words">
    for index, piece in pieces_of(line) key index {
      if piece.is_taught {
        <MarkedWord line={line} piece={piece} placings={placings}/>
      } else if piece.syllables is [at] and placings.get(at) is some(placing) {
        <span
          class="syllable said-{placing.length.name}"
          class.clipped={is_clipped(line, at, placing)}
        >
          {piece.text}
        </span>
      } else {
        <span class="between">{piece.text}</span>
      }
    }
  </p>
}

// A taught word's syllables needn't match its letters, so its rhythm is set over the whole of it.
view MarkedWord(line: Line, piece: Piece, placings: [Placing]) {
  beats = piece.syllables.flat_map(at => {
    placing = placings.get(at) else return []
    weights_in(placing.length).map(weight => (weight, is_clipped(line, at, placing)))
  })

  <span class="taught-word" style.min-width="{F64(beats.size) * 0.65}em">
    for index, (weight, is_light) in beats key index {
      <span
        class="syllable said-{weight.name}"
        class.clipped={is_light}
        style.left="{(index * 100 + 50) / beats.size}%"
      ></span>
    }
    {piece.text}
  </span>
}

fn is_clipped(line: Line, at: Size, placing: Placing) -> Bool {
  line.syllables.get(at)?.sound.lengths.first() != placing.length
}

action copy_poem(couplets: List<List<Size>>) {
  skip if running

  texts = couplets.map(couplet => couplet.map(at => state.poem.verses[at].line.text).join("\n"))
  if await Clipboard.write(texts.join("\n\n")) {
    toasts.show("Copied, just as you typed it.", kind: :success)
  } else {
    toasts.show("This browser wouldn’t copy it.", kind: :error)
  }
}
