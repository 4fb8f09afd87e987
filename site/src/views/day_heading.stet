// Says whose day is on the screen, and switches between her own and the examples.
import icons { Icon }
import widgets/menus
import ../current
import ../desk { Trial }
import ../editing
import ../examples { Example }
import ../switching

pub view DayHeading() {
  <header>
    <div class="row">
      <h2 id="day-title" tabindex="-1">{current.trial?.example.title else "Your day"}</h2>
      if current.trial is some(trial) {
        <span class="badge">"Example"</span>
        <Story trial={trial}/>
      }
    </div>
    <div class="row">
      if current.trial is none {
        <input
          type="date"
          aria-label="Date"
          value={current.date}
          on.change={editing.set_date(value)}
        />
      } else {
        <button class="primary" on.click={show_own_day()}>"Work out my own day"</button>
      }
      <ExampleMenu/>
    </div>
  </header>
}

fn show_own_day() {
  switching.show_own_day()
  Window.focus("day-title")
}

view Story(trial: Trial) {
  <p>
    if trial.day.has_same_stops(trial.example.day()) {
      "{examples.story(trial.example)}"
    } else {
      "You've changed this example's stops. "
      <button class="link" on.click={switching.restore_example()}>"Put them back"</button>
    }
  </p>
}

view ExampleMenu() {
  <menus.Menu class="ghost">
    view label() { "Examples" <Icon name={icons.chevron_down}/> }
    for example in Example.all {
      <menus.MenuItem on.click={switching.show_example(example)}>{example.title}</menus.MenuItem>
    }
  </menus.Menu>
}
