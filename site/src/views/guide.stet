// Explains how to spell a line. The samples are read by the same code as her own lines.
import ../rules/line { Line }
import ../rules/offer { max_changes }
import ./sample { Sample }

table Tip  | title: Str                     | sample: Str               | detail: Str {
  lengths  | "Short and long"               | "qa-lam ki-taab"          | "A syllable that ends in a short a, i or u is short. A long vowel or a closing consonant makes it long, and both together make a long and a short."
  vowels   | "Double the long vowels"       | "baa-dal dii-pak suu-raj" | "Write aa, ii and uu, or ā, ī and ū. The vowels e, o, ai and au are long already. A single a is read as short, so yar isn’t yaar."
  nasals   | "Mark a nasal with N"          | "jaaN jaan"               | "Write N, ñ or .n for a vowel that’s said through the nose. A full n adds length, but most nasals don’t."
  full_n   | "A nasal before g or k"        | "raNg haN-gaa-ma"         | "After a short vowel, and before g, gh, k or kh in the same word, a nasal can be a full n or only through the nose. So raNg and uNglii each have two readings."
  hyphens  | "Divide with hyphens"          | "si-rhaa-ne mazhab"       | "Your hyphens divide a word. Leave them out, and the page divides the word itself. Check its tiles, and add a hyphen if it has misheard."
  joining  | "A syllable needs a vowel"     | "dar-d sat.h"             | "A piece with no vowel joins the one before it, or at the start of a word, the one after. So dar-d-e is read as dard-e. Letters that you part stay two sounds, as in sat.h."
  links    | "Hang the izaafat on a hyphen" | "dil-e naa-daaN"          | "The consonant before a linking e or o moves over to it, so dil-e is said di-le. The link itself can be long or short."
  ain      | "Write ain as an apostrophe"   | "ma'-luum she'r"          | "It counts as a consonant, except in a pair round one word, such as a pen name. Put a phrase in double quotes. Pairs such as kh, sh and bh count as one."
  lost_ain | "An ain after a long vowel"    | "vaa'-de"                 | "Where it closes a syllable and the word goes on with a consonant, it can be sounded or lost in the vowel. So it goes either way in vaa'de and e'tibaar, but not in she'r or vidaa'."
  final_h  | "Subh ends in two sounds"      | "subh mujh"               | "So do vajh, fath, sharh and tarh, also in subh-e and subh-dam. Mujh, dukh and the like end in one."
  khv      | "Khv can be one sound or two"  | "likhvaa qissa-khvaan"    | "Straight after a short vowel, a plain khv or khw is two sounds. Anywhere else, or printed ḳhv, it’s one, as in khvaab. So qissa-khvaan needs its hyphen."
  doubts   | "Some syllables go either way" | "hai ai-sii aur"          | "Small words and final vowels can be held or clipped. You’re asked only when it decides the meter, but you can press any dotted tile to say how you speak it."
  grafting | "Words can run together"       | "aa-khir is"              | "A last consonant may run on into the next word’s vowel, so aa-khir is can be said aa-khi-ris."
  future   | "Future verbs can be clipped"  | "jaa-eN-ge deN-ge"        | "In a word that ends in eNge, eNgii, uuNgaa or uuNgii, the syllable with the nasal can be held or clipped, unless it’s the word’s first."
  glide    | "The ye of jaayegaa"           | "jaa-ye-gaa"              | "Inside a word, a syllable that’s just ye, straight after a long vowel, can be held or clipped, as the e of jaaegaa can."
  trailing | "The eN of jaa-eN"             | "paa-oN"                  | "After a long vowel, a word’s last e, ye or o can go uncounted at the end of the line or at the pause, as a spare short. So can eN, yeN or oN, however you type the nasal."
}

pub view Guide() {
  <section class="panel stack" aria-label="How to type">
    <h2>"How to type a line"</h2>
    <p class="muted">
      "Spell it as you say it. The page has no dictionary, and goes by your letters alone, so it can allow a reading that a teacher’s ear wouldn’t."
    </p>
    <div class="tips">
      for tip in Tip.all {
        <article>
          <Sample line={Line(tip.sample)}/>
          <h3>{tip.title}</h3>
          <p>{tip.detail}</p>
        </article>
      }
    </div>
    <article>
      <h3>"Teach a word once"</h3>
      <p>
        "If you’d rather type nadan than naa-daaN, press “Teach a word” under the line, and spell it there as you say it. It’s then read your way in every poem, and your text stays as it is. Where the same spelling is another word, as kam may be, you can have it read as spelled in that place."
      </p>
    </article>
    <article>
      <h3>"Offers are only guesses"</h3>
      <p>
        "When a line doesn’t scan, “Is it only my spelling?” tries up to {max_changes} changes, each of which doubles an a, i or u, or makes a nasal of an n. It doesn’t know Urdu, so it can offer a way that nobody says, or miss the right one. Nothing changes until you say yes."
      </p>
    </article>
  </section>
}
