// The line as it's divided, in the poet's own letters.
fn divided(text: Str) -> Text {
  words = words_of(text).map(word => {
    word.parts.map(part => "{text[part[0].from..part[part.size - 1].to]}").join("|")
  })

  words.join(" ")
}

fn heard(text: Str) -> Text { words_of(text).map(word => word.spelling()).join(" ") }

expect divided("dil-e-naa-daaN, tu.jhe") == "dil|e|naa|daaN tu|jhe"
expect divided("sar-haa-ne  sa-rhaa-ne") == "sar|haa|ne sa|rhaa|ne"
expect divided(each("", " - ", "?!", "'", "''")) == ""

test "a word with no hyphens is divided before each vowel's consonant" {
  expect divided("hazaaroN khvaahisheN aisii") == "ha|zaa|roN khvaa|hi|sheN ai|sii"
  expect divided("hazāroñ ḳhvāhisheñ aisī") == "ha|zā|roñ ḳhvā|hi|sheñ ai|sī"
  expect divided("huaa koii gaii gae aaiina") == "hu|aa ko|ii ga|ii ga|e aa|ii|na"
  expect divided("achchhaa izhaar paRhaa tanhaa") == "ach|chhaa iz|haar pa|Rhaa tan|haa"
  expect divided("tumhaare unheN ma'luum aaNkheN") == "tu|mhaa|re u|nheN ma'|luum aaN|kheN"
  expect divided("duniyaa dariyaa dekhiye") == "duni|yaa dari|yaa de|khi|ye"
}

test "the usual spellings of a word are heard alike" {
  expect heard(each("nahiiN", "nahīñ", "naheeN", "nahii.n", "nahiin", "nahi\u{304}n\u{303}"))
    == "nahiiN"
  expect heard(each("meN", "mein", "Meñ")) == "meN"
  expect heard("woh mousam hazaaron") == "voh mausam hazaaroN"
}

expect heard("Naqsh DIN jaan kaun maa.ne") == "naqsh din jaan kaun maane"
expect divided("'Ghaalib' sham' 'ishq") == "Ghaa|lib sham' 'ishq"

test "any text is divided into parts that follow one another" (text: Text) {
  var end = 0
  for word in words_of(text) {
    for part in word.parts {
      expect end <= part[0].from < part[part.size - 1].to <= text.size
      end = part[part.size - 1].to
    }
  }
}

type Key = Int where 0 <= it < 12

const keys: List<Text> = ["a", "ii", "e", "d", "h", "r", "N", "'", "-", "-", ".", " "]

test "in a word that has a vowel, every syllable has one" (pressed: List<Key>) {
  for word in words_of(pressed.map(key => keys[key]).join("")) {
    voiced = word.parts.count(part => part.any(letter => letter.is_vowel()))
    expect voiced == 0 or voiced == word.parts.size
  }
}

expect divided("k-h b r.s") == "k|h b r|s"
expect divided("dil-e-دل د-دduniyaa") == "dil|e|دل د|دdu|ni|yaa"
expect divided("likhvyaa likh4vaa") == "likh|vyaa likh4|vaa"
