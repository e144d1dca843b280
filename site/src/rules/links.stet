// A link is the izaafat of dil-e, or the o that means "and". The page can't know one by its
// meaning, so it goes by three tests, which differ because each serves another purpose.
import ./divide { Part }
import ./letters { Letter, spelling }

// Whether this syllable of a word is weighed as a link. Meter goes by sound, so that's true of the
// e of jaaegaa, which she hasn't set off.
pub fn sounds_like_link(parts: [Part], at: Size) -> Bool {
  is_link_vowel(spelling(parts[at])) and not leads_others(at, parts.size)
}

// Whether this piece, of those that her hyphens and dots set off, parts two words that she can
// teach. That goes by what she typed, so jaa-e-gaa holds jaa and gaa, but jaaegaa is one word.
pub fn is_typed_as_link(pieces: [List<Letter>], at: Size) -> Bool {
  pieces[at] is [only] and is_link_vowel(only.sound) and not leads_others(at, pieces.size)
}

// Whether a quoted name may end before this letter, or begin after it, as in 'Ghaalib'-e-khasta.
// It's asked before the quotes are known, so an apostrophe still counts as a letter of its piece.
pub fn is_link_beside_quotes(word: [Letter], at: Size) -> Bool {
  is_link_vowel(word[at].sound)
    and word[at - 1].kind == :divider
    and (at == word.size - 1 or word[at + 1].kind == :divider)
}

fn is_link_vowel(sound: Str) -> Bool { sound is "e" | "o" }

// The o that begins o-jhal is no link.
fn leads_others(at: Size, count: Size) -> Bool { at == 0 and count > 1 }
