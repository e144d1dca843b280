// The meters that the list starts with, roughly commonest first.
import ./allowance { Allowance }
import ./pattern
import ./prosody { Meter, Prosody }

// A new poet knows a meter by a verse that she has heard, and not by its name.
data Entry { meter: Meter, poet: Text, verse: Text }

pub fn classical() -> Prosody {
  Prosody { meters: entries.map(it => it.meter), allowed: Allowance.all }
}

// This goes by the pattern, so it stays true when a meter is renamed or edited.
pub fn famous_verse(meter: Meter) -> Text? {
  found = try entries.first_where(it => it.meter.places == meter.places)
  "{found.poet}’s “{found.verse}”"
}

fn entry(name: Str, notation: Str, poet: Str, verse: Str) -> Entry {
  places = pattern.parse(notation) catch _ { panic("a built-in pattern is miswritten") }
  Entry { meter: Meter(name, places), poet, verse }
}

const entries: List<Entry> = [
  entry(
    "Ramal musamman mahzūf",
    "= - = = / = - = = / = - = = / = - =",
    "Ghalib",
    "naqsh faryādī hai kis kī shoḳhī-e tahrīr kā",
  ),
  entry(
    "Ramal musamman makhbūn mahzūf",
    "x - = = / - - = = / - - = = / u u =",
    "Ghalib",
    "āh ko chāhiye ik 'umr asar hone tak",
  ),
  entry(
    "Muzāre musamman akhrab makfūf",
    "= = - / = - = - / - = = - / = - =",
    "Atish",
    "sun to sahī jahāñ meñ hai terā fasāna kyā",
  ),
  entry(
    "Mujtas musamman makhbūn mahzūf",
    "- = - = / - - = = / - = - = / u u =",
    "Ghalib",
    "har ek bāt pe kahte ho tum ki tū kyā hai",
  ),
  entry(
    "Khafīf musaddas makhbūn",
    "x - = = / - = - = / u u =",
    "Ghalib",
    "dil-e nādāñ tujhe huā kyā hai",
  ),
  entry(
    "Hazaj musamman sālim",
    "- = = = / - = = = / - = = = / - = = =",
    "Ghalib",
    "hazāroñ ḳhvāhisheñ aisī ki har ḳhvāhish pe dam nikle",
  ),
  entry(
    "Hazaj musamman akhrab makfūf",
    "= = - / - = = - / - = = - / - = =",
    "Ghalib",
    "bāzīcha-e atfāl hai dunyā mire āge",
  ),
  entry("Hazaj musaddas mahzūf", "- = = = / - = = = / - = =", "Mir", "si-rhāne mīr ke āhista bolo"),
  entry(
    "Ramal musaddas mahzūf",
    "= - = = / = - = = / = - =",
    "Mir",
    "ibtidā-e 'ishq hai rotā hai kyā",
  ),
  entry(
    "Ramal musaddas makhbūn mahzūf",
    "x - = = / - - = = / u u =",
    "Ghalib",
    "phir mujhe dīda-e tar yād āyā",
  ),
  entry(
    "Mutaqārib musamman sālim",
    "- = = / - = = / - = = / - = =",
    "Iqbal",
    "tū shāhīñ hai parvāz hai kām terā",
  ),
  entry(
    "Mutaqārib musamman mahzūf",
    "- = = / - = = / - = = / - =",
    "Mir",
    "faqīrāna ā-e sadā kar chale",
  ),
  entry(
    "Muzāre musamman akhrab",
    "= = - / = - = = // = = - / = - = =",
    "Iqbal",
    "sāre jahāñ se achchhā hindostāñ hamārā",
  ),
  entry(
    "Hazaj musamman akhrab",
    "= = - / - = = = // = = - / - = = =",
    "Akbar Allahabadi",
    "hangāma hai kyoñ barpā thoṛī sī jo pī lī hai",
  ),
  entry(
    "Hazaj musamman ashtar",
    "= - = / - = = = // = - = / - = = =",
    "Ghalib",
    "zikr us parī-vash kā aur phir bayāñ apnā",
  ),
  entry(
    "Hazaj musaddas akhrab maqbūz",
    "= = u / u = - = / - = =",
    "Ghalib",
    "faryād kī koī lai nahīñ hai",
  ),
  entry(
    "Ramal musamman mashkūl",
    "- - = - / = - = = // - - = - / = - = =",
    "Ghalib",
    "ye na thī hamārī qismat ki visāl-e yār hotā",
  ),
  entry(
    "Kāmil musamman sālim",
    "- - = - = / - - = - = / - - = - = / - - = - =",
    "Momin",
    "vo jo ham meñ tum meñ qarār thā tumheñ yād ho ki na yād ho",
  ),
  entry(
    "Rajaz musamman sālim",
    "= = - = / = = - = / = = - = / = = - =",
    "Ibn-e Insha",
    "kal chaudhvīñ kī rāt thī shab bhar rahā charchā tirā",
  ),
  entry(
    "Rajaz musamman matvī makhbūn",
    "= - - = / - = - = // = - - = / - = - =",
    "Ghalib",
    "dil hī to hai na sang-o ḳhisht dard se bhar na ā-e kyoñ",
  ),
  entry(
    "Mutadārik musamman sālim",
    "= - = / = - = / = - = / = - =",
    "Makhdoom",
    "āp kī yād ātī rahī rāt bhar",
  ),
  entry(
    "Mujtas musamman makhbūn",
    "- = - = / - - = = / - = - = / - - = =",
    "Ghalib",
    "'ajab nashāt se jallād ke chale haiñ ham āge",
  ),
  entry(
    "Munsarih musamman matvī",
    "= - - = / = - = // = - - = / = - =",
    "Iqbal",
    "silsila-e roz-o shab naqsh-gar-e hādisāt",
  ),
  entry(
    "Mutaqārib maqbūz aslam",
    "- = - / = = / - = - / = = / - = - / = = / - = - / = =",
    "Khusrau",
    "zi hāl-e miskīñ makun taġhāful durā-e naināñ banā-e batyāñ",
  ),
  entry(
    "Mīr’s Hindi meter",
    "= u u / = u u / = u u / = u u / = u u / = u u / = u u / =",
    "Mir",
    "pattā pattā būṭā būṭā hāl hamārā jāne hai",
  ),
]
