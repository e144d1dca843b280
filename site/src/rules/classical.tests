import ./syllable { syllables_of }

fn meters_of(line: Str) -> List<Text> {
  classical().fitting(syllables_of(line).map(syllable => syllable.sound)).map(meter => meter.name)
}

// These are well-known verses, each with the meter that tradition gives it.
const verses: List<(Text, List<Text>)> = [
  (
    "Ramal musamman mahzūf",
    [
      "naqsh faryaadii hai kis kii shoKHii-e-tahriir kaa",
      "kaaGHazii hai pairahan har paikar-e-tasviir kaa",
      "sarfaroshii kii tamannaa ab hamaare dil meN hai",
      "sab kahaaN kuchh laala-o-gul meN numaayaaN ho ga-iiN",
    ],
  ),
  (
    "Ramal musamman makhbūn mahzūf",
    [
      "aah ko chaahiye ik 'umr asar hone tak",
      "kaun jiitaa hai tirii zulf ke sar hone tak",
      "nukta-chiiN hai Gham-e-dil us ko sunaa-e na bane",
    ],
  ),
  (
    "Muzāre musamman akhrab makfūf",
    [
      "muddat huii hai yaar ko mehmaaN kiye hue",
      "laa-ii hayaat aa-e qazaa le chalii chale",
      "sun to sahii jahaaN meN hai teraa fasaana kyaa",
    ],
  ),
  (
    "Mujtas musamman makhbūn mahzūf",
    [
      "har ek baat pe kahte ho tum ki tuu kyaa hai",
      "ye aarzuu thii tujhe gul ke ruu-ba-ruu karte",
      "guloN meN rang bhare baad-e-nau-bahaar chale",
    ],
  ),
  (
    "Khafīf musaddas makhbūn",
    [
      "dil-e-nādāñ tujhe huā kyā hai",
      "āḳhir is dard kī davā kyā hai",
      "ko-ii um-miid bar na-hiiN aa-tii",
      "tum mire paas hote ho goyaa",
      "ibn-e-maryam huaa kare koii",
    ],
  ),
  (
    "Hazaj musamman sālim",
    [
      "hazāroñ ḳhvāhisheñ aisī ki har ḳhvāhish pe dam nikle",
      "bahut nikle mire armaan lekin phir bhii kam nikle",
    ],
  ),
  (
    "Hazaj musamman akhrab makfūf",
    [
      "baaziicha-e-atfaal hai duniyaa mire aage",
      "hotaa hai shab-o-roz tamaashaa mire aage",
      "ranjish hii sahii dil hii dukhaane ke liye aa",
    ],
  ),
  ("Hazaj musaddas mahzūf", ["si-rhaane miir ke aahista bolo"]),
  (
    "Ramal musaddas mahzūf",
    ["ibtidaa-e-'ishq hai rotaa hai kyaa", "aage aage dekhiye hotaa hai kyaa"],
  ),
  (
    "Ramal musaddas makhbūn mahzūf",
    ["'ishq mujh ko nahiiN vahshat hii sahii", "phir mujhe diida-e-tar yaad aayaa"],
  ),
  ("Mutaqārib musamman sālim", ["tuu shaahiiN hai parvaaz hai kaam teraa"]),
  ("Mutaqārib musamman mahzūf", ["faqiiraana aa-e sadaa kar chale"]),
  ("Muzāre musamman akhrab", ["saare jahaaN se achchhaa hindostaaN hamaaraa"]),
  ("Hazaj musamman akhrab", ["hangaama hai kyoN barpaa thoRii sii jo pii lii hai"]),
  ("Hazaj musamman ashtar", ["zikr us parii-vash kaa aur phir bayaaN apnaa"]),
  (
    "Hazaj musaddas akhrab maqbūz",
    ["faryaad kii koii lai nahiiN hai", "naala paaband-e-nai nahiiN hai"],
  ),
  ("Ramal musamman mashkūl", ["ye na thii hamaarii qismat ki visaal-e-yaar hotaa"]),
  ("Kāmil musamman sālim", ["vo jo ham meN tum meN qaraar thaa tumheN yaad ho ki na yaad ho"]),
  ("Rajaz musamman sālim", ["kal chaudhviiN kii raat thii shab bhar rahaa charchaa tiraa"]),
  ("Rajaz musamman matvī makhbūn", ["dil hii to hai na sang-o-KHisht dard se bhar na aa-e kyoN"]),
  ("Munsarih musamman matvī", ["silsila-e-roz-o-shab naqsh-gar-e-haadisaat"]),
  ("Mutaqārib maqbūz aslam", ["zi haal-e-miskiiN makun taGHaaful duraa-e nainaaN banaa-e batyaaN"]),
  (
    "Mīr’s Hindi meter",
    [
      "ulTii ho ga-iiN sab tadbiireN kuchh na davaa ne kaam kiyaa",
      "pattaa pattaa buuTaa buuTaa haal hamaaraa jaane hai",
    ],
  ),
]

test "each verse fits its own meter and no other" {
  for (meter, lines) in verses {
    for line in lines { expect (line, meters_of(line)) == (line, [meter]) }
  }
}

test "some verses fit two meters until someone says how they're spoken" {
  expect meters_of("abhii Tuk rote rote so gayaa hai")
    == ["Khafīf musaddas makhbūn", "Hazaj musaddas mahzūf"]
  expect meters_of("sitaaroN se aage jahaaN aur bhii haiN")
    == ["Mutaqārib musamman sālim", "Mutaqārib musamman mahzūf"]
}

expect meters_of(
  each("", "dil-e-naadaaN tujhe huaa kyaa", "aaj mausam bahut achchhaa lag rahaa thaa")
) == []

test "each meter's famous verse is in that meter" {
  for it in entries {
    expect (it.verse, meters_of(it.verse)) == (it.verse, [it.meter.name])
  }
}

test "a quoted pen name can have a link after it" {
  expect meters_of("'ġhālib'-e-ḳhasta ke baġhair kaun se kaam band haiñ")
    == ["Rajaz musamman matvī makhbūn"]
}

test "a verse can begin with a capital vowel and a nasal" {
  expect meters_of("UNg-li-yaaN uT-TheN-gii suu-khe hu-e baa-loN kii ta-raf")
    == ["Ramal musamman makhbūn mahzūf"]
}

test "a verse is in its own meter when a consonant is hyphened off by itself" {
  (line, meter) = each(
    ("dar-d-e dil kii da-vaa na-hiiN ko-ii", "Khafīf musaddas makhbūn"),
    ("di-l-e naa-daaN tu-jhe hu-aa kyaa hai", "Khafīf musaddas makhbūn"),
    ("gu-loN meN raN-g bha-re baa-d-e nau-ba-haa-r cha-le", "Mujtas musamman makhbūn mahzūf"),
    ("ab ke is dard kii da-vaa raN-g", "Hazaj musaddas akhrab maqbūz"),
  )
  expect meters_of(line) == [meter]
}

expect syllables_of("dar-d-e dil kii da-vaa na-hiiN ko-ii").size == 10

test "a verse with likhvā.e is in its own meter" {
  expect meters_of("magar likhvā.e koī us ko ḳhat to ham se likhvā.e") == ["Hazaj musamman sālim"]
}
