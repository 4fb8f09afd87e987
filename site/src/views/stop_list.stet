// The day's stops from home to home, with the buttons that change them, and its extra miles.
import icons { Icon }
import extra/sortable { Sortable }
import ../current
import ../editing
import ../log
import ../questions
import ../rules/interview { Interview, about_existing_stop }
import ../rules/places { Place }
import ../rules/stops { Role, Stop }
import ../words
import ../workspace
import ./fields { ExtraMilesField }
import ./place_icon { PlaceIcon }
import ./question

// `miles` is the drive from the stop before, if she has given it.
data Row { at: Size, stop: Stop, miles: Int? }

fn Row.name(self) -> Text { "stop {@at + 1}, {log.names.label(@stop.place)}" }

live rows = List.filled_by(current.day.stops.size, at => {
  stop = current.day.stops[at]
  Row { at, stop, miles: current.distances.get(current.day.place_before(at), stop.place) }
})

table role_label(role: Role) -> Str {
  :home      => "A new trip starts here"
  :regular   => "Regular workplace"
  :temporary => "Temporary workplace"
  :personal  => "Personal stop"
}

pub view StopList() {
  live end = current.day.stops.size

  <section class="panel stop-list" tabindex="-1" aria-labelledby="stops-title">
    <header class="row">
      <h2 id="stops-title">"Your stops"</h2>
      <History/>
    </header>
    if @end == 0 {
      <p class="muted">
        "Each stop will appear here as you explain it. A day starts and ends at home."
      </p>
    } else {
      <div>
        <AtHome label="Left home"/>
        <Sortable
          items={@rows}
          id={row => row.stop.id}
          name={row => log.names.label(row.stop.place)}
          label="Stops"
          class="stops"
          on.move={editing.move_stop(value.from.index, value.to.index)}
        >
          view row(row) { <StopRow row={row}/> }
        </Sortable>
        <Drive
          at={@end}
          miles={current.distances.get(current.day.place_before(@end), :home)}
          label="Add a stop on the way home"
        />
        <AtHome label="Home again"/>
      </div>
      <div class="extra-miles">
        <ExtraMilesField
          key={current.day_key}
          miles={current.day.extra_miles}
          on.change={editing.set_extra_miles(value)}
        />
        <small class="muted">
          "What you drove beyond these distances, as when a road was closed or a car park was full."
        </small>
      </div>
    }
  </section>
}

view History() {
  <div class="end">
    <button
      class="ghost icon small"
      aria-label="Undo"
      data-tip="Undo"
      disabled={not workspace.can_undo}
      on.click={editing.undo()}
    >
      <Icon name={icons.undo_2}/>
    </button>
    <button
      class="ghost icon small"
      aria-label="Redo"
      data-tip="Redo"
      disabled={not workspace.can_redo}
      on.click={editing.redo()}
    >
      <Icon name={icons.redo_2}/>
    </button>
  </div>
}

view AtHome(label: Str) {
  <div class="stop role-home">
    <span class="disc"><PlaceIcon place={Place.home}/></span>
    <strong>{label}</strong>
  </div>
}

view Drive(at: Size, miles: Int?, label: Str) {
  <div class="drive">
    if miles is some(known) {
      <span>{words.miles(known)}</span>
    } else {
      <span class="warning">"Miles needed"</span>
    }
    <button class="link" aria-label={label} on.click={question.open(Interview { at })}>
      "+ Add a stop"
    </button>
  </div>
}

view StopRow(row: Row) {
  live role = row.stop.role()
  live is_asked_about =
    current.open_interview is some(open) and open.is_change and open.at == row.at

  <div class="stop-row">
    <Drive at={row.at} miles={row.miles} label="Add a stop before {row.name()}"/>
    <div class="stop role-{@role.name}" class.asked-about={@is_asked_about}>
      <span class="disc"><PlaceIcon place={row.stop.place}/></span>
      <div class="about">
        <strong>{log.names.label(row.stop.place)}</strong>
        <small>{questions.reason_label(row.stop.reason)}</small>
        <small class="role">{role_label(@role)}</small>
      </div>
      <button
        class="ghost icon small"
        aria-label="Change {row.name()}"
        data-tip="Change your answers"
        on.click={question.open(about_existing_stop(current.day, row.at))}
      >
        <Icon name={icons.pencil}/>
      </button>
      <button
        class="ghost icon small"
        aria-label="Remove {row.name()}"
        data-tip="Remove"
        on.click={editing.remove_stop(row.at)}
      >
        <Icon name={icons.x}/>
      </button>
    </div>
  </div>
}
