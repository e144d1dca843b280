// The only ways in which a line may depart from its pattern and still scan.

pub table Allowance | title: Str                   | detail: Str {
  short_for_long    | "A short for a long"         | "Where a pattern has x, usually at its start, a short syllable may stand for the long."
  long_for_pair     | "One long for two shorts"    | "Where a pattern has u u, one long syllable may stand for the two shorts."
  long_ending       | "A drawn-out ending"         | "A short syllable that ends the line counts as long."
  spare_at_end      | "A spare short at the end"   | "A trailing sound, like the r of yaar, goes uncounted at the end of the line."
  spare_at_pause    | "A spare short at the pause" | "Where a pattern has //, a trailing sound just before it goes uncounted."
}
