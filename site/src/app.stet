import ./views/desk { Desk }
import ./views/sheet { Sheet }

view Page() {
  <header class="masthead">
    <div>
      <h1>"Does My Line Scan"</h1>
      <p>"Check the meter of your Urdu couplets before the mushaira."</p>
    </div>
  </header>
  <main>
    <div class="workshop"><Desk/><Sheet/></div>
  </main>
}
