import icons { Icon }
import widgets/dialog
import widgets/tabs
import widgets/toasts
import ./rules/notebook
import ./state
import ./views/desk { Desk }
import ./views/editor { MeterEditor }
import ./views/guide { Guide }
import ./views/meters { Meters }
import ./views/moving
import ./views/my_words { MyWords }
import ./views/offers
import ./views/recital { Recital }
import ./views/sheet { Sheet }
import ./views/shelf { Shelf }
import ./views/taught
import ./views/teaching { WayEditor }

table Room | label: Str {
  check    | "Check"
  recite   | "Recite"
  words    | "My words"
  meters   | "Meters"
  guide    | "How to type"
}

// Every handler saves the notebook by way of a Change, whose effect on her words is proved, or else
// by Undo. All that's saved beside it is whether one notice is showing.
claim never uses Storage.set except [state.replace_notebook, state.set_unread_notice]
claim never uses state.replace_notebook except [state.save, state.restore]
claim never uses state.restore except [state.go_back, state.go_forward]

// Only writing, moving and removing can touch her words, and only the field that she types in can
// write.
claim never uses state.save except [
  state.change,
  state.change_reading,
  state.write,
  state.move_couplet,
  state.remove_line,
  state.remove_poem,
]

claim never uses state.write except [desk.LineField]
claim never uses state.move_couplet except [moving.MoveMenu]

// How a word is read changes only by its dialog, her yes to an offer, or its own button.
claim never uses state.change_reading except [
  teaching.WayForm,
  offers.Guess,
  taught.TaughtWords,
  my_words.Actions,
]

// A poem is deleted only when she has said yes, or it has no title and no words.
claim before state.save(made, _) {
  made != :remove_poem or dialog.confirm returned true or notebook.SavedPoem.is_blank returned true
}

var room = Room.check

view Page() {
  <header class="masthead">
    <div>
      <h1>"Does My Line Scan"</h1>
      <p>"Check the meter of your Urdu couplets before the mushaira."</p>
    </div>
  </header>
  <main>
    if state.shows_unread_notice { <UnreadNotice/> }
    <div class="toolbar">
      <tabs.Tabs
        id="rooms"
        aria-label="Sections"
        items={Room.all}
        selected={@room}
        on.select={@room = value}
      >
        view label(shown) { {shown.label} }
      </tabs.Tabs>
      <div class="row end">
        <button
          class="ghost icon"
          aria-label="Undo"
          title="Undo"
          disabled={not state.can_undo}
          on.click={state.go_back()}
        >
          <Icon name={icons.undo_2}/>
        </button>
        <button
          class="ghost icon"
          aria-label="Redo"
          title="Redo"
          disabled={not state.can_redo}
          on.click={state.go_forward()}
        >
          <Icon name={icons.redo_2}/>
        </button>
        <Shelf on.open={@room = :check}/>
      </div>
    </div>
    <tabs.Panel id="rooms">
      match @room {
        :check => <div class="workshop"><Desk/><Sheet/></div>
        :recite => <Recital/>
        :words => <MyWords/>
        :meters => <Meters/>
        :guide => <Guide/>
      }
    </tabs.Panel>
  </main>
  <MeterEditor/>
  <WayEditor/>
  <dialog.ConfirmDialog/>
  <toasts.ToastList/>
}

view UnreadNotice() {
  <div class="alert warning unread" role="alert">
    <p>
      "Your saved notebook couldn’t be read, so the page began again with an example. The notebook’s text is kept in this browser."
    </p>
    <button class="small" on.click={state.set_unread_notice(false)}>"Dismiss"</button>
  </div>
}
