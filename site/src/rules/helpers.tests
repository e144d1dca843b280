import ./allowance { Allowance }
import ./line { Line, SavedAnswer }
import ./notebook { Notebook, SavedLine }
import ./pattern
import ./prosody { Meter, Prosody }
import ./sound { Length, Sound }
import ./ways { Way }

// Makes a syllable of each symbol: - short, = long, + overlong, ? long or short, and , slight.
pub fn sounds_of(symbols: Str) -> List<Sound> {
  symbols.char_list().filter(symbol => symbol != ' ').map(symbol => match symbol {
    '-' => Sound { lengths: [:short] }
    '=' => Sound { lengths: [:long] }
    '+' => Sound { lengths: [:overlong] }
    '?' => Sound { lengths: [:long, :short] }
    ',' => Sound { lengths: [:short], when_short: :slight }
    else => panic("unknown symbol")
  })
}

pub fn symbols_of(sounds: [Sound]) -> Text {
  symbols = sounds.map(sound => match sound.lengths[..] {
    [] => "!"
    [:short] => "-"
    [:long] => "="
    [:overlong] => "+"
    [:overlong, :long] => "*"
    else => "?"
  })

  symbols.join(" ")
}

pub fn symbols_in(line: Line) -> Text { symbols_of(line.sounds) }

// A list whose meters are named A, B, C and so on, with every allowance in force.
pub fn prosody_of(notations: [Str]) -> Prosody {
  meters = List.filled_by(notations.size, at => {
    Meter("ABCDEF"[at..at + 1], pattern.parse(notations[at]))
  })

  Prosody { meters, allowed: Allowance.all }
}

// Reads a list such as "kam=kaam nadan=naa-daaN".
pub fn ways_of(pairs: Str) -> List<Way> {
  pairs.words().list().map(pair => {
    (word, said) = pair.cut('=')
    Way { word, said: said else panic("no way") }
  })
}

pub fn accepted_line(text: Str, answers: [SavedAnswer] = []) -> SavedLine {
  SavedLine { text, answers, is_accepted_or_waiting: true }
}

// Which lines of the open poem she sees as accepted.
pub fn accepted_in(notebook: Notebook) -> List<Bool> {
  notebook.poem().verses.map(verse => verse.is_accepted)
}
