import ./chart { weights_in }
import ./classical { classical }
import ./helpers { prosody_of }
import ./line { Line }
import ./poem { Verse }
import ./prosody { Prosody }
import ./sound { Length }
import ./verdict { judge, meters_of }

// A poem whose first line is the one to ask about.
fn poem_of(text: Str, accepted: [Str] = [], prosody: Prosody = classical()) -> Poem {
  Poem(
    prosody,
    [Verse { line: Line(text) }] + accepted.map(it => Verse { line: Line(it), is_accepted: true }),
  )
}

fn offered(poem: Poem) -> List<Text> {
  offers_for(poem, 0).map(offer => offer.ways.map(way => way.said).join(" "))
}

test "the offers have the fewest changes, up to three, and are the five leftmost" {
  expect offered(poem_of("bar dar gar jar lar mar kyaa", prosody: prosody_of([
    "=-======", "==-=====", "===-====", "====-===", "=====-==", "======-=",
  ]))) == ["baar", "daar", "gaar", "jaar", "laar"]
  expect offered(poem_of("badagajalaa", prosody: prosody_of(["===-="]))) == ["baadaagaajalaa"]
  expect offered(poem_of("badagajalaa", prosody: prosody_of(["====="]))) == []
}

test "every copy of a word changes alike, and counts once" {
  expect offered(poem_of("kam Kam kam-e kam", prosody: prosody_of(["=-=-==="]))) == ["kaam"]
  expect offered(poem_of("kam kam dil", prosody: prosody_of(["=-=="]))) == []
}

expect offered(poem_of("duniya", prosody: prosody_of(["-=="]))) == ["duniiya"]

test "an offer may change a word of an accepted line, if that line keeps the meter" {
  expect offered(poem_of("kam hai", accepted: ["kam na kyaa"], prosody: prosody_of(["=-="]))) == []
  expect offered(poem_of("kam hai", accepted: ["kyaa na kam"], prosody: prosody_of(["=-="])))
    == ["kaam"]
}

// The slow model, from README.md's rules for offers. It knows only small plain letters.
fn plain_words(text: Str) -> List<Text> {
  Set.of(text.replace("-e-", " ").words().list().map(word => "{word}")).keys()
}

fn is_vowel_at(word: Str, at: Int) -> Bool { word.get(at) is some('a' | 'e' | 'i' | 'o' | 'u') }

fn plain_changes(words: [Text]) -> List<(Text, Int)> {
  var changes = List<(Text, Int)>()
  for word in words {
    for at in 0..word.size {
      may_double = word[at] is 'a' | 'i' | 'u' and not is_vowel_at(word, at - 1)
      may_be_nasal = word[at] == 'n' and is_vowel_at(word, at - 1)
      if (may_double or may_be_nasal) and not is_vowel_at(word, at + 1) { changes.push((word, at)) }
    }
  }

  changes
}

fn plain_ways(changes: [(Text, Int)]) -> List<Way> {
  Set.of(changes.map(it => it.0)).keys().map(word => {
    letters = List.filled_by(word.size, at => {
      letter: Text = word[at..at + 1]
      if not changes.has((word, at)) {
        letter
      } else if letter == "n" {
        "N"
      } else {
        letter.repeat(2)
      }
    })

    Way { word, said: letters.join("") }
  })
}

fn choices(size: Int, among: [(Text, Int)]) -> List<List<(Text, Int)>> {
  if size == 0 { return [[]] }
  var all = List<List<(Text, Int)>>()
  for at, first in among {
    all += choices(size - 1, among[at + 1..]).map(rest => [first] + rest)
  }

  all
}

fn plain_offers(poem: Poem, left_alone: [Text]) -> List<Offer> {
  changes =
    plain_changes(plain_words(poem.verses[0].line.text).filter(word => not left_alone.has(word)))
  for size in 1..=3 {
    offers = choices(size, changes).filter_map(chosen => {
      after = poem.retaught(poem.ways + plain_ways(chosen))
      if after.verses.map(it => it.is_accepted) != poem.verses.map(it => it.is_accepted) {
        return none
      }

      if after.prosody.fitting(after.verses[0].line.sounds).is_empty() { return none }
      :scans(matches, _) = judge(after, 0) else return none
      meters = meters_of(matches).filter(meter => poem.meters().has(meter))
      if meters.is_empty() { none } else { Offer { ways: plain_ways(chosen), meters } }
    })

    if not offers.is_empty() { return offers.first_items(5) }
  }

  []
}

// Between them, these have every rule by which a letter bears on another syllable.
const tricky_words: List<Text> = [
  "kam", "is", "ka", "na", "hai", "dil", "rang", "hanga", "duniya", "dariya", "likhva", "nahin",
  "kahan", "karunga", "jaenge", "tumhen", "unhen", "mera", "koi", "va'da", "sharh", "subh", "jaye",
  "an-dar", "dar-d", "hazaron", "yun", "b", "ashiqui", "kih",
]

type SomeWord = Int where 0 <= it < 30
type Joint = space | link | hyphen | nothing
type Phrase = List<(SomeWord, Joint)> where 1 <= it.size <= 3
type Picks = List<u8> where it.size <= 3

fn text_of(phrase: Phrase) -> Text {
  var text = ""
  for at, (word, joint) in phrase {
    if at > 0 { text.add([" ", "-e-", "-", ""][Int(joint)]) }
    text.add(tricky_words[word])
  }

  text
}

fn picked(text: Str, picks: [u8]) -> List<Way> {
  changes = plain_changes(plain_words(text))
  if changes.is_empty() { return [] }
  plain_ways(picks.map(pick => changes[Int(pick) % changes.size]))
}

fn notation_for(line: Line) -> Text {
  weights = line.sounds.flat_map(sound => weights_in(sound.lengths.first() else :long))
  weights.map(weight => if weight == :long { "=" } else { "-" }).join("")
}

// The meters are made to fit the line once it's changed, so that there's usually something to find.
// An accepted line has its first words respelled, shares the rest, and may have an answer.
test "the search finds just what trying every set of changes finds" (
  phrase: Phrase,
  picks: (Picks, Picks),
  accepted: (u8, u8, Length)?,
  is_taught: Bool,
) {
  set_time_limit(120s)
  text = text_of(phrase)
  left_alone = plain_words(text).first_items(if is_taught { 1 } else { 0 })
  taught = left_alone.map(word => Way { word, said: "kaar-o-baar" })
  (one, other) = (picked(text, picks.0), picked(text, picks.1))
  notations = [one, other].map(ways => notation_for(Line(text, ways: taught + ways)))
  prosody = prosody_of([notations[0], notations[1]])
  var poem = poem_of(text, prosody: prosody).retaught(taught)
  if accepted is some((respelled, syllable, length)) {
    poem.add_empty_line()
    poem.rewrite(1, [Line(text, ways: taught + one.first_items(respelled % 3)).script.spoken])
    poem.answer(1, syllable % 8, length)
    _ = poem.accept(1)
  }

  expect offers_for(poem, 0) == plain_offers(poem, left_alone)
}

type Key = Int where 0 <= it < 24
type Keys = List<Key> where it.size <= 14

const keys: List<Text> = [
  "a", "a", "i", "u", "e", "o", "ā", "A", "U", "n", "n", "N", "g", "h", "kh", "v", "r", "duniya",
  "'", "-", "-e-", ".", " ", ",",
]

test "a line that some tweaks would mend gets an offer, however oddly it's typed" (
  pressed: Keys,
  picks: Picks,
) {
  line = Line(pressed.map(key => keys[key]).join(""))
  tweaks = tweaks_in(line)
  if tweaks.is_empty() or line.syllables.any(syllable => not syllable.is_readable()) { return }

  chosen = Set.of(picks.map(pick => Int(pick) % tweaks.size)).keys().sorted()
  mended = Line(line.text, ways: ways_with(chosen.map(index => tweaks[index])))
  poem = poem_of(line.text, prosody: prosody_of([notation_for(mended).first_bytes(48)]))
  if not chosen.is_empty() and poem.prosody.fitting(mended.sounds).size == 1 {
    expect offered(poem) != []
  }
}

test "a long line with a change to try in every letter is searched in good time" {
  words = [
    "b", "d", "g", "j", "l", "p", "q", "r", "s", "v", "z", "f", "ch", "sh", "bh", "dh",
  ].flat_map(start => ["an", "in", "un"].map(end => "{start}{end}"))
  joint = each(" ", "-")
  expect offered(poem_of((words + words[..12]).join(joint))) == []

  // Any doubled vowel would fill the last place, and reopen the other line.
  expect offered(poem_of(words[..47].join(joint), accepted: [words.join(" ")], prosody: prosody_of([
    "x".repeat(48),
  ]))).size == if joint == " " { 0 } else { 5 }
}
