// Poems to try the page on.
import ./notebook { SavedLine, SavedPoem }

fn example(title: Str, note: Str, lines: [Str]) -> SavedPoem {
  SavedPoem { title, note, lines: lines.map(text => SavedLine { text }) }
}

pub const beyond_the_stars = example(
  "Iqbal: Beyond the stars",
  "An example. Its last line has a slip for you to find: Iqbal wrote ti-re, not tu-mhā-re.",
  [
    "si-tā-roñ se ā-ge ja-hāñ aur bhī haiñ",
    "a-bhī 'ishq ke im-ti-hāñ aur bhī haiñ",
    "tū shā-hīñ hai par-vāz hai kām te-rā",
    "tu-mhā-re sām-ne ās-māñ aur bhī haiñ",
  ],
)
