import ./helpers { symbols_of }

// As well as the symbols of `sounds_of`, * is overlong or long, and ! is unreadable.
fn weighed(line: Str) -> Text {
  symbols_of(syllables_of(line).map(syllable => syllable.sound))
}

test "a syllable's length comes from its vowel and the consonants after it" {
  expect weighed("qa-lam baa-zaar dard dost") == "- = = + + +"
  expect weighed("khvaab pyaar dukh ja-haaN aaNkh") == "+ + = - = +"
  expect weighed("meh-fil shoh-rat shehr koh she'r") == "= = = = + + +"
}

test "small words and final vowels are doubtful, and other words of one syllable aren't" {
  expect weighed("hai kaa ka meN yeh woh hun") == "? ? ? ? ? ? ?"
  expect weighed("kyaa kya jaa kyoN na kih") == "= = = = - -"
  expect weighed("ai-sii za-maa-na ha-zaa-roN") == "= ? - = ? - = ?"
  expect weighed("ko-ii me-raa de-khaa aur mo-hab-bat") == "? ? ? ? = ? * ? = ="
}

test "a consonant may run on into a vowel, and has to before a link" {
  expect weighed("aa-khir is dard") == "= ? = +"
  expect weighed("yaar ab dost ab") == "* = + ="
  expect weighed("ham 'ishq") == "= +"
  expect weighed(each("dil-e naa-daaN", "dil-e-nādāñ", "di-le naadaaN")) == "- ? = ="
  expect weighed("naqsh-e gul o koh-e sho-khii-e") == "= ? - ? = ? = ? ?"
}

expect weighed("dil o-jhal e-laan") == "? = ? = +"
expect weighed("gul-o-bulbul o-jhal jaa-e-gaa jaaegaa") == "- ? = ? = = = ? ? = ? ?"
expect weighed("parh sharh Tarh") == "= + +"
expect weighed("sharh-e tarh-e subh-e vajh-e paRh-e mujh-e") == "= ? = ? = ? = ? - ? - ?"
expect weighed("raNg-e gul") == "? ? ="
expect weighed("subh-e gul") == "= ? ="
expect weighed("haNsii muNh maaNg deNge she'r vidaa' ma'luum mujh") == "- ? = + = ? + - + = + ="
expect weighed("dil دل 42 xyz yaa-r") == "= ! ! ! +"

fn texts_in(line: Str) -> List<Text> { syllables_of(line).map(syllable => syllable.text) }

test "a consonant that's hyphened off by itself is no syllable" {
  expect weighed(each("sub.h-e gul", "sub-h-e gul")) == "= ? ="
  expect texts_in("ik 'um-r asar")[1] == "'um-r" and weighed("ik 'um-r asar") == "= * - ="
  expect texts_in("sat.h do-s-t k-yaa aa-d-mii") == ["sat.h", "do-s-t", "k-yaa", "aa-d", "mii"]
  expect weighed("sat.h do-s-t k-yaa aa-d-mii") == "+ + = + ?"
}

expect weighed("jaa.n meh.n-dii hus.n") == "= = ? +"

test "the khv of rakhwaalaa is two sounds, and that of khvaab is one" {
  expect texts_in("rakhwaalaa") == ["rakh", "waa", "laa"] and weighed("rakhwaalaa") == "= = ?"
  expect texts_in("khvaab tankhvaah bekhvaab") == ["khvaab", "tan", "khvaah", "be", "khvaab"]
  expect weighed("khvaab tankhvaah bekhvaab") == "+ = + = +"
  expect weighed(each("qissa-khvaan", "qissaḳhvān")) == "= - +"
}

test "only a sound that trails off a long syllable is slight" {
  slight =
    syllables_of("jaa-e yaa-r hu-e dil-e yaar-d ke").filter(it => it.sound.when_short == :slight)
  expect slight.map(it => it.from) == [4]
}

expect syllables_of("jaaN-e")[1].sound.when_short == :slight

test "an overlong syllable is split where its short part begins" {
  tails = syllables_of("yaar dard āñkh dost shehr").map(it => "{it.text[it.tail_at..]}")
  expect tails == ["r", "d", "kh", "st", "r"]
  joined = syllables_of("yaa-r dar.d do-s-t su-bh").map(it => "{it.text[it.tail_at..]}")
  expect joined == ["r", "d", "s-t", "h"]
}

test "a letter that's joined to the sign before it can't be read, and isn't passed over" {
  expect weighed("\u{600}dil hai") == "! ?"
  expect weighed("dil \u{FF9E}hai") == "! ?"
}

type Piece = Int where 0 <= it < 16

const pieces: List<Text> = [
  "a", "ā", "i", "e", "o", "h", "k", "r", "N", "ñ", "'", "-", ".", " ", "د", "n",
]

test "the syllables hold every letter that was typed, unchanged and in order" (
  chosen: List<Piece>,
) {
  line = chosen.map(piece => pieces[piece]).join("")
  syllables = syllables_of(line)
  expect only_letters(syllables.map(it => it.text).join("")) == only_letters(line)
  for syllable in syllables {
    expect line[syllable.from..].starts_with(syllable.text)
      and syllable.tail_at <= syllable.text.size
    expect (syllable.doubt is none) == (syllable.sound.lengths.size < 2)
  }
}

fn only_letters(text: Str) -> List<Char> {
  text.char_list().filter(c => c is not '-' | '.' | ' ' | '\'')
}
