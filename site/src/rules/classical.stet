// The meters that the list starts with, commonest first.
import ./allowance { Allowance }
import ./pattern
import ./prosody { Meter, Prosody }

const notations: List<(Text, Text)> = [
  ("Ramal musamman mahzūf", "= - = = / = - = = / = - = = / = - ="),
  ("Ramal musamman makhbūn mahzūf", "x - = = / - - = = / - - = = / u u ="),
  ("Muzāre musamman akhrab makfūf", "= = - / = - = - / - = = - / = - ="),
  ("Mujtas musamman makhbūn mahzūf", "- = - = / - - = = / - = - = / u u ="),
  ("Khafīf musaddas makhbūn", "x - = = / - = - = / u u ="),
  ("Hazaj musamman sālim", "- = = = / - = = = / - = = = / - = = ="),
  ("Hazaj musamman akhrab makfūf", "= = - / - = = - / - = = - / - = ="),
  ("Hazaj musaddas mahzūf", "- = = = / - = = = / - = ="),
  ("Ramal musaddas mahzūf", "= - = = / = - = = / = - ="),
  ("Ramal musaddas makhbūn mahzūf", "x - = = / - - = = / u u ="),
  ("Mutaqārib musamman sālim", "- = = / - = = / - = = / - = ="),
  ("Mutaqārib musamman mahzūf", "- = = / - = = / - = = / - ="),
  ("Muzāre musamman akhrab", "= = - / = - = = // = = - / = - = ="),
  ("Hazaj musamman akhrab", "= = - / - = = = // = = - / - = = ="),
  ("Hazaj musamman ashtar", "= - = / - = = = // = - = / - = = ="),
  ("Hazaj musaddas akhrab maqbūz", "= = u / u = - = / - = ="),
  ("Ramal musamman mashkūl", "- - = - / = - = = // - - = - / = - = ="),
  ("Kāmil musamman sālim", "- - = - = / - - = - = / - - = - = / - - = - ="),
  ("Rajaz musamman sālim", "= = - = / = = - = / = = - = / = = - ="),
  ("Rajaz musamman matvī makhbūn", "= - - = / - = - = // = - - = / - = - ="),
  ("Mutadārik musamman sālim", "= - = / = - = / = - = / = - ="),
  ("Mujtas musamman makhbūn", "- = - = / - - = = / - = - = / - - = ="),
  ("Munsarih musamman matvī", "= - - = / = - = // = - - = / = - ="),
  ("Mutaqārib maqbūz aslam", "- = - / = = / - = - / = = / - = - / = = / - = - / = ="),
  ("Mīr’s Hindi meter", "= u u / = u u / = u u / = u u / = u u / = u u / = u u / ="),
]

pub fn classical() -> Prosody {
  meters = notations.map(((name, notation)) => {
    Meter {
      name,
      places: pattern.parse(notation) catch _ { panic("a built-in pattern is miswritten") },
    }
  })

  Prosody { meters, allowed: Allowance.all }
}
