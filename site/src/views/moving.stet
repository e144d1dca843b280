// The menu that moves the chosen line's couplet to another poem.
import icons { Icon }
import widgets/menus
import ../state
import ./focus { return_to_line }

pub view MoveMenu() {
  <menus.Menu class="ghost" disabled={not state.can_move}>
    view label() { <Icon name={icons.corner_up_right}/>"Move this couplet" }
    for index, poem in state.notebook.poems key index {
      if index == state.notebook.open { continue }
      <menus.MenuItem on.click={move_to(index)}>{poem.short_heading()}</menus.MenuItem>
    }
    if state.notebook.poems.size > 1 { <hr/> }
    <menus.MenuItem on.click={move_to(state.notebook.poems.size)}>"A new poem"</menus.MenuItem>
  </menus.Menu>
}

// The menu's button may now be disabled, so it can't keep the focus.
fn move_to(index: Size) {
  state.move_couplet(index)
  return_to_line()
}
