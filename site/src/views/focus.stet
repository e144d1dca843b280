// Brings her back to the chosen line. On a touch screen, focusing its field would raise a keyboard
// over what she wants to see.
pub fn return_to_line() {
  if Window.matches_media("(pointer: coarse)") {
    Window.scroll_into_view("line")
  } else {
    Window.focus("line")
  }
}
