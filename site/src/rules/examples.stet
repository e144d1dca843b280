// Poems to try the page on.
import ./notebook { SavedLine, SavedPoem }

fn example(title: Str, note: Str, lines: [Str]) -> SavedPoem {
  SavedPoem { title, note, lines: lines.map(text => SavedLine { text }) }
}

pub const beyond_the_stars = example(
  "Iqbal: Beyond the stars",
  "An example. Its last line has a slip for you to find: Iqbal wrote ti-re, not tu-mhā-re.",
  [
    "si-tā-roñ se ā-ge ja-hāñ aur bhī haiñ",
    "a-bhī 'ishq ke im-ti-hāñ aur bhī haiñ",
    "tū shā-hīñ hai par-vāz hai kām te-rā",
    "tu-mhā-re sām-ne ās-māñ aur bhī haiñ",
  ],
)

pub const all: List<SavedPoem> = [
  beyond_the_stars,
  example(
    "Ghalib: O innocent heart",
    "An example with no hyphens, which the page divides for itself.",
    [
      "dil-e-nādāñ tujhe huā kyā hai",
      "āḳhir is dard kī davā kyā hai",
      "ham haiñ mushtāq aur vo bezār",
      "yā ilāhī ye mājrā kyā hai",
    ],
  ),
  example(
    "Atish: This was my longing",
    "An example from Lucknow’s own master, typed on a plain keyboard.",
    [
      "ye aar-zuu thii tu-jhe gul ke ruu-ba-ruu kar-te",
      "ham aur bul-bul-e be-taab guft-guu kar-te",
      "pa-yaam-bar na mu-yas-sar hu-aa to khuub hu-aa",
      "za-baan-e ghair se kyaa sharh-e aar-zuu kar-te",
    ],
  ),
  example(
    "Mir: Speak softly",
    "An example whose second line could be in two meters, until the first is accepted.",
    ["si-rhaa-ne miir ke aa-his-ta bo-lo", "a-bhii Tuk ro-te ro-te so ga-yaa hai"],
  ),
]
