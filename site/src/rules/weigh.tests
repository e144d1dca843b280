// A word that can be said in two ways is compared with two plain respellings, one for each way.
// That's done in every style of typing, and every syllable of the line is compared.
import unicode
import ./allowance { Allowance }
import ./helpers { prosody_of }
import ./line { Line }
import ./prosody { Prosody }
import ./sound { Sound }
import ./syllable { syllables_of }

type Style { nasal: Text, has_macrons: Bool, divider: Text }

fn any_style() -> Style {
  Style { nasal: each("N", "ñ", ".n"), has_macrons: each(false, true), divider: each("-", "") }
}

// The line is given with doubled vowels and N, and with | where a hyphen is up to her.
fn Style.typed(self, line: Str) -> Text {
  plain = line.replace("N", @nasal).replace("|", @divider)
  if @has_macrons {
    plain.replace("aa", "ā").replace("ii", "ī").replace("uu", "ū")
  } else {
    plain
  }
}

fn lengths_in(line: Str) -> List<List<Length>> { syllables_of(line).map(it => it.sound.lengths) }

// The lengths that each syllable has in any of these lines, with the fullest first.
fn lengths_in_any(lines: [Str]) -> List<List<Length>> {
  readings = lines.map(line => lengths_in(line.replace("|", "-")))
  fullest_first: List<Length> = [:overlong, :long, :short]
  List.filled_by(readings[0].size, at => {
    fullest_first.filter(length => readings.any(reading => reading[at].has(length)))
  })
}

test "a future verb's nasal syllable is held or clipped, unless it's the word's first" {
  style = any_style()
  stem = each("d", "jaa|", "jaa|y", "uT|Th", "maaN|g", "pa|huN|ch", "sam|jhaa|")
  (vowel, last) = each(("e", "e"), ("e", "ii"), ("uu", "aa"), ("uu", "ii"), ("e", "i"), ("uu", "a"))
  after = each("", " gul", " aur")

  // With d for g, it's no longer a future verb.
  held = "ham {stem}{vowel}N|d{last}{after}"
  clipped = "ham {stem}iN|d{last}{after}"
  expect lengths_in(style.typed("ham {stem}{vowel}N|g{last}{after}"))
    == if stem.has('|') { lengths_in_any([held, clipped]) } else { lengths_in_any([held]) }
}

expect lengths_in(each("jaa-eNg-e", "jaa-e-ñge")) == lengths_in("jaaeNge")

test "a long vowel stays long before a nasal that's not in a future ending" {
  style = any_style()
  word = each("ba|heN|gaa", "ba|huuN|ge", "ba|haaN|ge", "ba|heN|ke", "ba|heN|ger", "ba|heN|ge|raa")
  expect lengths_in(style.typed(word))[1] == [:long]
}

test "inside a word, a ye straight after a long vowel has the lengths of an e there" {
  style = any_style()
  stem = each("jaa", "Aa", "so", "le", "pii", "chhuu", "nai", "sam|jhaa", "dil-e-paa")
  rest = "{each("gaa", "ga", "gii", "daar", "haa")}{each("", " aur", "-e gul")}"

  // The y keeps an ii or a uu before it long, as any consonant does.
  expect lengths_in(style.typed("ham {stem}|ye|{rest}"))
    == lengths_in_any(["ham {stem}-le-{rest}", "ham {stem}-li-{rest}"])
}

test "any other ye is weighed as le is" {
  line = each(
    "ki|ye|gaa",
    "jaa|i|ye|gaa",
    "jaaN|ye|gaa",
    "jaan|ye|gaa",
    "jaa|yek|taa",
    "jaa|yeN|daa",
    "jaa ye|gaa",
    "jaa|ye gaa",
    "ye|gaa",
  )
  expect lengths_in(any_style().typed(line)) == lengths_in_any([line.replace("ye", "le")])
}

// The meters that fit, with this answer for the word's last syllable.
fn meters_with(word: Str, after: Str, answer: Length?, allowed: [Allowance]) -> List<Text> {
  prosody = Prosody { ..prosody_of(["=", "= =", "= -", "= // =", "= - // =", "- // ="]), allowed }
  line = Line("{word}{after}").answered(syllables_of(word).size - 1, answer)
  prosody.fitting(line.sounds).map(meter => meter.name)
}

// With ii for its vowel, the ending is an ordinary syllable, which can be drawn out when it's
// clipped.
test "a last eN, yeN or oN fits just where it does with no nasal, or as an ordinary syllable" {
  stem = each("jaa", "jaa-", "jā.", "so-", "pii", "jaaN-", "hu", "hu-")
  (ending, nasal) = (each("e", "ye", "o"), each("N", "ñ", "ṅ", ".n", "n", "-N"))
  off = each(Allowance.long_ending, :spare_at_end, :spare_at_pause)
  allowed = Allowance.all.filter(it => it != off)
  (after, answer): (Text, Length?) = (each("", " gul"), each(none, some(:short), some(:long)))

  plain = meters_with("{stem}{ending}", after, answer, allowed)
  ordinary =
    meters_with("{stem}-{if ending == "ye" { "y" } else { "" }}iiN", after, answer, allowed)
  expect meters_with("{stem}{ending}{nasal}", after, answer, allowed)
    == Set.of(plain + ordinary).keys().sorted()
}

test "a nasal between a short vowel and g or k has the lengths of a full n, and of no n" {
  style = any_style()
  (start, stop) = (each("ra", "u", "aa|hi"), each("g", "gh", "k", "kh"))
  rest = each("{stop}", "{stop} gul", "{stop} aur", "{stop}-e gul", "{stop}|lii", "|{stop}aa|ma")
  expect lengths_in(style.typed("ham {start}N{rest}"))
    == lengths_in_any(["ham {start}n{rest}", "ham {start}{rest}"])
}

test "any other nasal adds no length" {
  style = any_style()
  line = each("haN|sii", "muNh", "baNd aur", "paN|qaa", "maaNg", "aaN|khaa", "baiN|gan", "haN gul")
  expect lengths_in(style.typed(line)) == lengths_in_any([line.replace("N", "")])
}

test "the short part of a full n's syllable is the g or k" {
  line = any_style().typed(each("raNg", "paNkh", "uNg|lii"))
  first = syllables_of(line)[0]
  expect first.text[first.tail_at..] is "g" | "kh"
}

test "a line scans with a nasal before g wherever it scans without it, even if g stands alone" {
  line =
    each("raN-g", "raN-g dil", "raN-g ab", "siNg-h", "siNg-h dil", "raNg", "raNg ab", "raN-gii")
  prosody = prosody_of([each("=", "- =", "- -", "- - =", "- // =", "- - // =", "= =")])
  without = prosody.fitting(Line(line.replace("N", "")).sounds)
  expect without.all(meter => prosody.fitting(Line(line).sounds).has(meter))
}

expect prosody_of(["= // ="]).fitting(Line("raN-g dil").sounds).size == 1
expect lengths_in("دaNg") == [[]]

test "an ain that closes a syllable after a long vowel has the lengths of a consonant, and of none" {
  (style, ain) = (any_style(), each("'", "’", "ʿ"))
  start = each("vaa", "e", "sho", "ba|'ii", "mau|zuu", "mai")
  rest = each("de", "ti|baar", "shaa aur", "la-e gul")
  expect lengths_in(style.typed("ham {start}{ain}|{rest}"))
    == lengths_in_any(["ham {start}l|{rest}", "ham {start}|{rest}"])
}

test "any other ain counts as a consonant" {
  style = any_style()
  word = each("she'r", "baa'd|shaah", "vi|daa'", "ma'|luum", "shu|'aa'", "vaa|'iz", "vaa'-iz")
  line = "{word}{each("", " gul", " aur", "-e gul")}"
  expect lengths_in(style.typed(line)) == lengths_in_any([line.replace("'", "l")])
}

test "subh, vajh and fath are weighed as dard is, and their short part is the h" {
  style = any_style()
  word = each("subh", "Subh", "ṣubḥ", "SUBH", "vajh", "wajh", "fath", "fatḥ")
  before = each("", "ham ", "dam-e-", "be|", "‘")
  after = each("", ",", " gul", " aur", "-e gul", "-o-shaam", "|dam")
  line = style.typed("{before}{word}{after}")
  expect lengths_in(line) == lengths_in_any(["{before}dard{after}"])
  syllable =
    syllables_of(line).first_where(it => it.text.ends_with(word)) else panic("no such word")
  expect syllable.text[syllable.tail_at..] is "h" | "H" | "ḥ"
}

test "in any other word, a consonant and its h are one sound" {
  word = each("mujh", "dukh", "shubh", "sabh", "rath", "faath", "subhaav", "vajhal", "fathar")
  line = "{word}{each("", " gul", " aur", "-e gul")}"
  expect lengths_in(line) == lengths_in(line.replace("h", ""))
}

test "a quoted name has the lengths of a bare one, and each ain beside it is still a consonant" {
  style = Style { nasal: "N", has_macrons: false, divider: each("-", "") }
  (open, close) = each(("'", "'"), ("‘", "’"))
  name = each("Ghaa|lib", "A|sad", "Sau|daa", "'Ur|fii", "Sham'")
  before = each("", "ham ", "ham ...", "ka|laam-e-", "'ishq-o-")
  after = each("", " gul", " aur", ".", "... gul", ", gul", "-e gul", "-e-khas|ta", "-o-sham' gul")
  expect lengths_in(style.typed("{before}{open}{name}{close}{after}"))
    == lengths_in(style.typed("{before}{name}{after}").replace("'", "l"))
}

expect lengths_in(each("'Baal-e-Asad' gul", "'Baal-e-Asad'... gul"))
  == lengths_in("Baal-e-Asad gul")

test "a capital at the start of a word changes no length" {
  style = any_style()
  start = each("a", "aa", "u", "uu", "ii", "e", "o", "ai", "au", "ra", "naa", "kha")
  rest = each("N|suu", "N|dhe|raa", "Ng|lii", "N|gaa|ra", "Nkh", "N|Taa", "n|jaam", "h|le", "|rhaa")
  (before, word) = (each("", "ham ", "‘"), style.typed("{start}{rest}"))
  first = word.first_chars(1)
  expect lengths_in("{before}{unicode.upper(first)}{word[first.size..]} gul")
    == lengths_in("{before}{word} gul")
}

expect lengths_in("UN KO DIN-bhar INSAAN AN-JAAM") == lengths_in("un ko din-bhar insaan an-jaam")

// How each syllable is read, and its letters, with any hyphens or dots between them left out.
fn readings_in(line: Str) -> List<(Text, Sound, Doubt?)> {
  syllables_of(line).map(it => (it.text.replace("-", "").replace(".", ""), it.sound, it.doubt))
}

// Each / is a place where she may set consonants off.
const words_to_cut: List<Text> = [
  "di/l", "da/r/d", "do/s/t", "k/yaa", "s/t/rii", "p/yaa/r", "aa/d-mii", "bahaa/r", "'/u/m/r",
  "sha/m/'", "ra/N/g", "ra/ñ/g", "na-hii/N", "A/N-dhe", "hai/n", "ko/n", "ha-zaa-ro/n", "hu/s/n",
  "su/bh", "sub/h", "sha/rh", "t/a/rh", "mu/jh", "me/h-fil", "ko/h", "au/r", "k/o-ii", "h/ai",
  "vaa/'-de", "jaa-e/N-ge", "t/umheN", "d/uniyaa", "kh/vaa/b",
]

test "a word whose consonants are hyphened off is read as its joined spelling is" {
  pieces = words_to_cut[each(0..words_to_cut.size)].split('/').list()
  divider = each("-", ".", "--")
  var cut: Text = pieces[0]
  for piece in pieces[1..] {
    // After a vowel, .n is how a nasal is typed.
    is_nasal = divider == "." and piece.lower_ascii().starts_with("n") and not cut.ends_with("s")
    cut += "{if not is_nasal and each(true, false) { divider } else { "" }}{piece}"
  }

  after = each("", " gul", " aur", "-e gul")
  expect readings_in("ham {cut}{after}") == readings_in("ham {pieces.join("")}{after}")
}

test "a consonant and an h that she has parted are weighed as any two consonants are" {
  (start, divider) = (each("sat", "muj", "duk", "par", "saat", "raNg"), each("-", "."))
  after = each("", " gul", " aur", "-e gul", "-naa")
  expect lengths_in("{start}{divider}h{after}") == lengths_in("{start}l{after}")
}

test "a plain khv is weighed as two consonants straight after a short vowel, and else as one" {
  (is_short, is_plain) = (each(true, false), each(true, false))
  start = if is_short {
    each("li", "ra", "du", "A", "qissa", "l-i")
  } else {
    each("", "na ", "qissa-", "qissa.", "be", "jaa", "jī", "nau", "tan", "raN", "ma'")
  }

  khv = if is_plain { each("khv", "khw", "Khv", "KHW") } else { each("ḳhv", "Ḳhw", "k\u{323}hv") }
  rest = each("aab", "ā.e gul", "yaa", "", " aur", "-e gul")
  respelled = if not is_short or not is_plain {
    "kh"
  } else if rest == "yaa" {
    "kh-l"
  } else {
    "khl"
  }

  expect lengths_in("ham {start}{khv}{rest}") == lengths_in("ham {start}{respelled}{rest}")
}
