// The unlogged days that she left to look at another, and the way back to each.
import icons { Icon }
import ../current
import ../rules/logbook { Entry }
import ../words

pub view SetAside() {
  <section class="panel" aria-labelledby="set-aside">
    <h2 id="set-aside">"Not logged yet"</h2>
    for at, entry in current.set_aside key at { <UnloggedDay entry={entry}/> }
  </section>
}

view UnloggedDay(entry: Entry) {
  live date = words.date(entry.date)

  <div class="unlogged">
    <div>
      <button class="link" on.click={go_back_to(entry)}>"Go back to {@date}"</button>
      <small class="muted">{words.route(entry.day.stops)}</small>
    </div>
    <button
      class="ghost icon small"
      aria-label="Discard {@date}"
      data-tip="Discard"
      on.click={discard(entry)}
    >
      <Icon name={icons.trash_2}/>
    </button>
  </div>
}

fn go_back_to(entry: Entry) {
  current.open_day(entry)
  Window.focus("day-title")
}

fn discard(entry: Entry) {
  current.discard(entry)
  Window.focus("day-title")
}
