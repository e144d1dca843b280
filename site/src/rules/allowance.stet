// The only ways in which a line may depart from its pattern and still scan.

pub table Allowance | title: Str                   | detail: Str {
  short_for_long    | "A short for a long"         | "A short syllable may stand in a place marked x."
  long_for_pair     | "One long for two shorts"    | "A long syllable may fill two places marked u u."
  long_ending       | "A drawn-out ending"         | "A short syllable that ends the line counts as long."
  spare_at_end      | "A spare short at the end"   | "A trailing sound, like the r of yaar, goes uncounted at the end of the line."
  spare_at_pause    | "A spare short at the pause" | "A trailing sound goes uncounted just before a pause, marked //."
}
