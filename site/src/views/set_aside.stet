// The unlogged days that she left for another, and the way back to each.
import icons { Icon }
import ../calendar
import ../current
import ../draft { Draft }
import ../log
import ../switching
import ../words
import ../workspace

pub view SetAside() {
  <section class="panel" aria-labelledby="set-aside">
    <h2 id="set-aside">"Not logged yet"</h2>
    for at, draft in current.waiting key at { <UnloggedDay draft={draft}/> }
  </section>
}

view UnloggedDay(draft: Draft) {
  live date = words.date(draft.date(calendar.today))

  <div class="unlogged">
    <div>
      <button class="link" on.click={go_back_to(draft)}>"Go back to {@date}"</button>
      <small class="muted">{words.route(log.names, draft.day.stops)}</small>
    </div>
    <button
      class="ghost icon small"
      aria-label="Discard {@date}"
      data-tip="Discard"
      on.click={discard(draft)}
    >
      <Icon name={icons.trash_2}/>
    </button>
  </div>
}

fn go_back_to(draft: Draft) {
  switching.open_day(draft)
  Window.focus("day-title")
}

fn discard(draft: Draft) {
  workspace.discard(draft)
  Window.focus("day-title")
}
