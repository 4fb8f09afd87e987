// Says whose day is on the screen.
import ../current
import ../examples

pub view DayHeading() {
  <header>
    if current.trial is some(trial) {
      <small>"An example"</small>
      <h2 id="day-title" tabindex="-1">{trial.example.title}</h2>
      <p>{examples.story(trial.example)}</p>
      <div class="row">
        <button class="primary" on.click={show_own_day()}>"Work out my own day"</button>
      </div>
    } else {
      <div class="row">
        <h2 id="day-title" tabindex="-1">"Your day"</h2>
        <input
          class="end"
          type="date"
          aria-label="Date"
          value={current.date}
          on.change={current.set_date(value)}
        />
      </div>
    }
  </header>
}

fn show_own_day() {
  current.show_own_day()
  Window.focus("day-title")
}
