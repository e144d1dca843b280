// Starts, opens and deletes poems.
import icons { Icon }
import widgets/menus
import ../rules/examples
import ../rules/notebook { SavedPoem }
import ../state

pub view Shelf(on.open) {
  <div class="row">
    <button
      class.primary={not state.saved_poem.note.is_empty()}
      on.click={
        on.open()
        start_poem()
      }
    >
      <Icon name={icons.feather}/>"Start a poem"
    </button>
    <menus.Menu>
      view label() { <Icon name={icons.book_open}/>"Notebook" }
      for index, poem in state.notebook.poems key index {
        <menus.RadioItem
          checked={index == state.notebook.open}
          on.click={
            state.open_poem(index)
            on.open()
          }
        >
          {poem.short_heading()}
        </menus.RadioItem>
      }
      <hr/>
      <menus.Submenu>
        view label() { "Add an example" }
        for example in examples.all key example.title {
          <menus.MenuItem
            on.click={
              state.add_poem(example)
              on.open()
            }
          >
            {example.title}
          </menus.MenuItem>
        }
      </menus.Submenu>
      <menus.MenuItem on.click={state.remove_poem()}>"Delete this poem"</menus.MenuItem>
    </menus.Menu>
  </div>
}

// A poem that's still empty will do as the new one.
fn start_poem() {
  is_empty = state.saved_poem.is_blank() and state.saved_poem.note.is_empty()
  if not is_empty { state.add_poem(SavedPoem {}) }
  Window.focus("line")
}
