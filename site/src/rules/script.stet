// What's read for a line: her text, with her way of saying each taught word in place of that word.
import ./ways { Way, way_of }
import ./words { TypedWord, headword, typed_words }

pub data TaughtWord { word: TypedWord, said: Text }

// A taught word is read as it's spelled if its offset is in `as_spelled`.
pub type Script {
  pub readonly text: Text,
  pub readonly taught: List<TaughtWord>,
  pub readonly as_spelled: List<Size>,
  pub readonly spoken: Text,
}
  claim every from in @as_spelled { starts_one(from, @taught) }
  claim @spoken == spoken_of(@text, swapped(@taught, @as_spelled))

pub fn Script.new(text: Str, ways: [Way] = [], as_spelled: [Size] = []) -> Script {
  claim result.text == text and result.follows(ways)
  claim every from in result.as_spelled { as_spelled.has(from) }

  // Only a word that she has taught is read another way, and then it's read in just that way.
  claim every it in result.taught {
    appears_at(text, it.word.text, it.word.from)
      and any way in ways { way.word == headword(it.word.text) and way.said == it.said }
  }

  claim if every it in result.taught { as_spelled.has(it.word.from) } { result.spoken == text }

  // So a script is known by her words, her ways and her choices.
  claim every script: Script {
    if script.text == text and script.follows(ways) and script.as_spelled == as_spelled {
      result == script
    }
  }

  taught = taught_in(text, ways)
  kept = as_spelled.filter(from => starts_one(from, taught))
  Script { text, taught, as_spelled: kept, spoken: spoken_of(text, swapped(taught, kept)) }
}

// Has the taught word at this offset read as it's spelled, or her way again.
pub fn Script.switched(self, from: Size, is_as_spelled: Bool) -> Script {
  claim result.text == @text and result.taught == @taught
  claim every other: Size {
    result.as_spelled.has(other)
      == if other == from {
        is_as_spelled and starts_one(from, @taught)
      } else {
        @as_spelled.has(other)
      }
  }

  as_spelled = @taught
    .map(it => it.word.from)
    .filter(at => if at == from { is_as_spelled } else { @as_spelled.has(at) })
  Script { ..self, as_spelled, spoken: spoken_of(@text, swapped(@taught, as_spelled)) }
}

pub spec fn Script.follows(self, ways: [Way]) -> Bool { @taught == taught_in(@text, ways) }

fn taught_in(text: Str, ways: [Way]) -> List<TaughtWord> {
  if ways.is_empty() { return [] }
  typed_words(text).filter_map(word => TaughtWord { word, said: try way_of(ways, word.text) })
}

fn starts_one(from: Size, taught: [TaughtWord]) -> Bool { taught.any(it => it.word.from == from) }

fn swapped(taught: [TaughtWord], as_spelled: [Size]) -> List<TaughtWord> {
  taught.filter(it => not as_spelled.has(it.word.from))
}

fn spoken_of(text: Str, swaps: [TaughtWord]) -> Text {
  var spoken = "", done = 0
  for swap in swaps {
    spoken.add(text[done..swap.word.from])
    spoken.add(swap.said)
    done = swap.word.to()
  }

  spoken.add(text[done..])
  spoken
}

// The part of her text that something spoken stands for. That takes in the whole of any taught word
// that it touches, and then it has that word's way, and how far into the way it starts.
pub data Origin { from: Int, to: Int, ways: List<Text> = [], within: Int = 0 }

pub fn Script.origin_of(self, from: Size, size: Size) -> Origin {
  var origin = Origin { from, to: from + size }, gained = 0
  for swap in swapped(@taught, @as_spelled) {
    start = swap.word.from + gained
    end = start + swap.said.size
    if from + size <= start { break }

    gained += swap.said.size - swap.word.text.size
    origin.to = max(from + size - gained, swap.word.to())
    if end <= from {
      origin.from = from - gained
      continue
    }

    origin.ways.push(swap.said)
    if start <= from {
      (origin.from, origin.within) = (swap.word.from, from - start)
    }
  }

  origin
}
