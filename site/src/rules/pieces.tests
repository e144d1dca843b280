expect pieces_of(Line(" Dil-e, nādāñ!")).map(piece => piece.text)
  == [" ", "Dil", "-", "e", ", ", "nā", "", "dāñ", "!"]

test "any text can be cut up" (text: Text) {
  expect pieces_of(Line(text)).map(piece => piece.text).join("") == text
}
