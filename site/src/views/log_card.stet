// What to do with her own day, once its questions are answered.
import icons { Icon }
import ../calendar
import ../current
import ../log
import ../logging
import ../rules/logbook { Entry }
import ../switching
import ../words

live logged = log.book.day_on(current.date)
live is_logged = log.book.has(Entry { date: current.date, day: current.day })
live is_future = current.date > calendar.today
live is_refused = @is_future or current.figures is none

pub view LogCard() {
  <section class="panel" aria-label="Logging this day" tabindex="-1">
    if current.logged_elsewhere is some(origin) { <NewDate origin={origin}/> } else { <Standing/> }
    <div class="row">
      if current.logged_elsewhere is not none {
        <button class="primary" disabled={@is_refused} on.click={logging.log_day(is_move: true)}>
          "Move it"
        </button>
        <button disabled={@is_refused} on.click={logging.log_day()}>"Log it on both dates"</button>
      } else if not @is_logged {
        <button class="primary" disabled={@is_refused} on.click={logging.log_day()}>
          if @logged is none { "Log this day" } else { "Replace it with this" }
        </button>
      }
      <button on.click={start_new_day()}>"Start a new day"</button>
    </div>
  </section>
}

view Standing() {
  <p>
    match @logged {
      some(_) if @is_logged => <span class="success">
        <Icon name={icons.check}/>" This day is in your logbook."
      </span>
      _ if @is_future => <span class="danger">
        "{words.date(current.date)} is after today, so this day can't be logged yet."
      </span>
      _ if current.figures is none => "This day can't be logged until it has all its distances."
      none => "Log this day, and its business miles will count toward the year."
      some(_) => "Your logbook has a different day for {words.date(current.date)}."
    }
  </p>
}

view NewDate(origin: Entry) {
  (from, to) = (words.date(origin.date), words.date(current.date))

  <p>"This day is logged on {from}."</p>
  if @is_future {
    <p class="danger">"{to} is after today, so it can't be moved or copied there yet."</p>
  } else if current.figures is none {
    <p>"It can't be moved or copied until it has all its distances."</p>
  } else {
    if @is_logged {
      <p class="warning">
        "Your logbook already has this same drive on {to}. Moving it leaves one day where there were two."
      </p>
    } else if @logged is not none {
      <p class="warning">"Your logbook has a different day for {to}, which will be replaced."</p>
    }
    if not origin.day.has_same_answers(current.day) {
      <p>"Your changes will be logged on {to}. If you keep both dates, {from} stays as it was."</p>
    }
  }
}

fn start_new_day() {
  switching.start_new_day()
  Window.focus("question")
}
