// All that meter needs to know of a syllable is how long it may be.
import ./pattern { Weight }

// An overlong syllable, such as yaar or dard, counts as a long and then a short.
pub table Length | label: Str {
  short          | "short"
  long           | "long"
  overlong       | "long + short"
}

// `lengths` has the usual length first, and has several if the syllable is doubtful. A slight
// syllable hangs on the one before it, as the e of jaa-e does, and may go uncounted.
pub data Sound { lengths: List<Length>, is_slight: Bool = false }

// A beat is a syllable, or one of the two parts of an overlong one. A slight beat is a short that's
// too faint to be drawn out.
pub table Beat | weight: Weight {
  short        | :short
  long         | :long
  slight       | :short
}

pub fn Sound.first_beat(self, length: Length) -> Beat {
  if length != :short { :long } else if @is_slight { :slight } else { :short }
}
