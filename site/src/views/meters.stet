// The list of meters and the allowances, both of which are the poet's to change.
import fields
import icons { Icon }
import extra/data_table
import ../rules/allowance { Allowance }
import ../rules/classical { classical, famous_verse }
import ../rules/drafting { Draft, draft_of, with_restored }
import ../rules/pattern { notation_of }
import ../rules/prosody { Meter, Prosody }
import ../state
import ./editor
import ./marks { Rhythm }

pub data Row { name: Text, notation: Text }
pub Row is fields.Fields

pub view Meters() {
  <div class="workshop"><MeterTable/><Allowances/></div>
}

view MeterTable() {
  live rows = state.poem.prosody.meters.map(meter => Row {
    name: meter.name,
    notation: notation_of(meter.places),
  })

  live columns = [
    data_table.column("name", "Meter"),
    data_table.column("notation", "Pattern", sortable: false),
    data_table.actions_column("Actions", width: 124),
  ]
  live table = data_table.table(@rows, row => row.name, @columns, is_paged: false)
  live restored = with_restored(state.poem.prosody, classical().meters)

  <section class="panel stack" aria-label="The list of meters">
    <header class="row">
      <h2>{@rows.size.with_noun("meter", "meters")}</h2>
      <button
        class="ghost end"
        disabled={@restored == state.poem.prosody}
        on.click={state.set_prosody(@restored)}
      >
        "Restore the classical meters"
      </button>
      <button on.click={editor.open(Draft {})}><Icon name={icons.plus}/>"Add a meter"</button>
    </header>
    <p class="muted">
      "A line is checked against these and nothing else. Urdu has many more, so add any that you need. Gold marks are the places that an allowance can change."
    </p>
    <data_table.Table
      table={@table}
      label="Meters"
      empty="The list is empty. Add a meter, or restore the classical ones."
    >
      view cell(row, field) {
        meter = state.poem.prosody.meters.first_where(it => it.name == row.name) else return
        match field {
          "name" => <span class="name">
            <span class="verse">{meter.name}</span>
            <small>{famous_verse(meter) else "Your own pattern"}</small>
          </span>
          "notation" => <span class="pattern"><Rhythm places={meter.places}/></span>
          else => <Actions meter={meter}/>
        }
      }
    </data_table.Table>
  </section>
}

view Actions(meter: Meter) {
  <span class="actions">
    <button
      class="ghost icon small"
      aria-label="Edit {meter.name}"
      title="Edit"
      on.click={editor.open(draft_of(meter))}
    >
      <Icon name={icons.pencil}/>
    </button>
    <button
      class="ghost icon small"
      aria-label="Delete {meter.name}"
      title="Delete"
      on.click={delete(meter)}
    >
      <Icon name={icons.trash_2}/>
    </button>
  </span>
}

view Allowances() {
  <section class="panel stack" aria-label="Allowances">
    <h2>"Allowances"</h2>
    <p class="muted">
      "These are the only ways in which a line may depart from its pattern and still scan. Turn one off to be stricter."
    </p>
    for allowance in Allowance.all {
      <label class="allowance">
        <input
          type="checkbox"
          role="switch"
          aria-label={allowance.title}
          checked={state.poem.prosody.allowed.has(allowance)}
          on.change={allow(allowance, checked)}
        />
        <span><strong>{allowance.title}</strong><small>{allowance.detail}</small></span>
      </label>
    }
  </section>
}

fn delete(meter: Meter) {
  now = state.poem.prosody
  state.set_prosody(Prosody { ..now, meters: now.meters.filter(other => other != meter) })
}

fn allow(allowance: Allowance, is_on: Bool) {
  now = state.poem.prosody
  allowed = Allowance.all.filter(it => if it == allowance { is_on } else { now.allowed.has(it) })
  state.set_prosody(Prosody { ..now, allowed })
}
