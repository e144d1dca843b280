// All that meter needs to know of a syllable is how long it may be.
import ./pattern { Weight }

// An overlong syllable, such as yaar or dard, counts as a long and then a short.
pub table Length | label: Str {
  short          | "short"
  long           | "long"
  overlong       | "long + short"
}

// `lengths` has the usual length first, and has several if the syllable is doubtful.
pub data Sound { lengths: List<Length>, when_short: ShortBeat = :short }

// A beat is a syllable, or one of the two parts of an overlong one. A slight beat hangs on the one
// before it, as the e of jaa-e does. It may go uncounted, and is too faint to be drawn out. The eN
// of jaa-eN is short or slight, as the pattern needs, so it can do either.
pub table Beat    | weight: Weight {
  short           | :short
  long            | :long
  slight          | :short
  short_or_slight | :short
}

pub type ShortBeat = Beat where it != :long

pub fn Sound.first_beat(self, length: Length) -> Beat {
  if length == :short { @when_short } else { :long }
}
