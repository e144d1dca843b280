// All that's saved in the browser. It holds only what the poet typed and chose, and the rest is
// worked out again on opening, so nothing that's saved can make a line count as scanning.
import json { Json }
import ./allowance { Allowance }
import ./line { Answer, Line }
import ./pattern
import ./poem { Poem, Verse }
import ./prosody { Meter, Prosody }

pub data SavedLine { text: Text, answers: List<Answer> = [], is_accepted: Bool = false }
pub data SavedPoem { title: Text = "", note: Text = "", lines: List<SavedLine> = [] }
pub data SavedMeter { name: Text, notation: Text }

pub data Notebook {
  meters: List<SavedMeter>,
  allowed: List<Allowance>,
  poems: List<SavedPoem>,
  open: Size,
} where open < poems.size

Notebook is Json

pub fn Notebook.new(prosody: Prosody, first_poem: SavedPoem) -> Notebook {
  Notebook {
    meters: prosody.meters.map(saved_meter),
    allowed: prosody.allowed,
    poems: [first_poem],
    open: 0,
  }
}

fn saved_meter(meter: Meter) -> SavedMeter {
  SavedMeter { name: meter.name, notation: pattern.notation_of(meter.places) }
}

// The page never saves a notation that it can't read, but someone could edit one by hand.
pub fn Notebook.prosody(self) -> Prosody {
  meters = @meters.filter_map(saved => Meter {
    name: saved.name,
    places: pattern.parse(saved.notation) catch _ { return none },
  })

  Prosody { meters, allowed: @allowed }
}

pub fn Notebook.set_prosody(edit self, prosody: Prosody) {
  claim @poems == old @poems

  @meters = prosody.meters.map(saved_meter)
  @allowed = prosody.allowed
}

// The open poem, which always has a line to type in.
pub fn Notebook.poem(self) -> Poem {
  spec texts = @poems[@open].lines.map(saved => saved.text)
  claim if not texts.is_empty() { result.verses.map(verse => verse.line.text) == texts }

  verses = @poems[@open].lines.map(saved => {
    Verse { line: Line(saved.text, answers: saved.answers), is_accepted: saved.is_accepted }
  })

  Poem(@prosody(), if verses.is_empty() { [Verse { line: Line("") }] } else { verses })
}

pub fn Notebook.keep(edit self, poem: Poem) {
  claim @poems[@open].lines.map(saved => saved.text) == poem.verses.map(verse => verse.line.text)
  claim @open == old @open and @poems.without(@open) == (old @poems).without(@open)

  @poems[@open].lines = poem.verses.map(verse => {
    SavedLine { text: verse.line.text, answers: verse.line.answers, is_accepted: verse.is_accepted }
  })
}

// Opens the new poem too.
pub fn Notebook.add_poem(edit self, poem: SavedPoem) {
  claim @poems == old @poems + [poem] and @open == (old @poems).size

  @poems.push(poem)
  @open = @poems.size - 1
}

pub fn Notebook.remove_open_poem(edit self) {
  var left = copy @poems
  _ = left.remove(@open)
  if left.is_empty() { left.push(SavedPoem {}) }
  self = Notebook { ..self, poems: left, open: max(@open - 1, 0) }
}

// A poem with no title goes by its first line, as a ghazal does.
pub fn SavedPoem.heading(self) -> Text {
  if not @title.is_blank() { return @title }
  @lines.first_where(line => not line.text.is_blank())?.text else "Untitled poem"
}
