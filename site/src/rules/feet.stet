// Feet, and the nonsense words by which Urdu poets hum them.
import ./pattern { Place, Weight }

// Which foot the place is in, counting from 0.
pub fn foot_at(places: [Place], at: Size) -> Size {
  places[..at].count(place => place.ending != :open)
}

pub fn split_into_feet(places: [Place]) -> List<List<Place>> {
  var feet = List<List<Place>>()
  for at, place in places {
    if at == 0 or places[at - 1].ending != :open { feet.push([]) }
    feet[feet.size - 1].push(place)
  }

  feet
}

// A foot of the poet's own making may have no name, and then this is empty.
pub fn foot_name(weights: [Weight]) -> Text {
  name_of(weights.map(weight => if weight == :long { "=" } else { "-" }).join(""))
}

table name_of(shape: Str) -> Str {
  "="     => "fa‘"
  "=="    => "fa‘lun"
  "-="    => "fa‘al"
  "=-"    => "fa‘lu"
  "==="   => "maf‘ūlun"
  "==-"   => "maf‘ūlu"
  "=-="   => "fā‘ilun"
  "=--"   => "fā‘ilu"
  "-=="   => "fa‘ūlun"
  "-=-"   => "fa‘ūlu"
  "--="   => "fa‘ilun"
  "===-"  => "maf‘ūlātu"
  "==-="  => "mustaf‘ilun"
  "=-=="  => "fā‘ilātun"
  "=-=-"  => "fā‘ilātu"
  "=--="  => "mufta‘ilun"
  "-==="  => "mafā‘īlun"
  "-==-"  => "mafā‘īlu"
  "-=-="  => "mafā‘ilun"
  "--=="  => "fa‘ilātun"
  "--=-"  => "fa‘ilātu"
  "--=-=" => "mutafā‘ilun"
  "-=--=" => "mufā‘alatun"
  else    => ""
}
