import icons { Icon }
import widgets/toasts
import ./state
import ./views/desk { Desk }
import ./views/sheet { Sheet }
import ./views/shelf { Shelf }

view Page() {
  <header class="masthead">
    <div>
      <h1>"Does My Line Scan"</h1>
      <p>"Check the meter of your Urdu couplets before the mushaira."</p>
    </div>
  </header>
  <main>
    <div class="toolbar">
      <div class="row end">
        <button
          class="ghost icon"
          aria-label="Undo"
          title="Undo"
          disabled={not state.can_undo}
          on.click={state.go_back()}
        >
          <Icon name={icons.undo_2}/>
        </button>
        <button
          class="ghost icon"
          aria-label="Redo"
          title="Redo"
          disabled={not state.can_redo}
          on.click={state.go_forward()}
        >
          <Icon name={icons.redo_2}/>
        </button>
        <Shelf/>
      </div>
    </div>
    <div class="workshop"><Desk/><Sheet/></div>
  </main>
  <toasts.ToastList/>
}
