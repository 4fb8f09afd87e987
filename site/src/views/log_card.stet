// What to do with her own day, once its questions are answered.
import icons { Icon }
import ../current
import ../log
import ../rules/logbook { Entry }
import ../words

pub view LogCard() {
  live logged = log.book.day_on(current.date)
  live is_logged = log.book.has(Entry { date: current.date, day: current.day })
  live is_future = current.date > current.today

  <section class="panel" aria-label="Logging this day" tabindex="-1">
    <p>
      match @logged {
        some(_) if @is_logged => <span class="success">
          <Icon name={icons.check}/>" This day is in your logbook."
        </span>
        _ if @is_future => <span class="danger">
          "{words.date(current.date)} is after today, so this day can't be logged yet."
        </span>
        none => "Log this day, and its business miles will count toward the year."
        some(_) => "Your logbook has a different day for {words.date(current.date)}."
      }
    </p>
    <div class="row">
      if not @is_logged {
        <button class="primary" disabled={@is_future} on.click={current.log_day()}>
          if @logged is none { "Log this day" } else { "Replace it with this" }
        </button>
      }
      <button on.click={start_new_day()}>"Start a new day"</button>
    </div>
  </section>
}

fn start_new_day() {
  current.start_new_day()
  Window.focus("question")
}
