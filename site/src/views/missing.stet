// What a day of her own shows in place of its figures, until it has all its distances.
import ../current
import ../log
import ../rules/needs { Gap }
import ./distance_forms { GiveDistance }

pub view Missing() {
  live has_stray = current.day.stops.any(stop => not log.names.has(stop.place))

  <section class="panel missing" aria-labelledby="missing">
    <h2 id="missing" tabindex="-1">
      if current.day.stops.is_empty() { "No figures yet" } else { "Some miles are missing" }
    </h2>
    if not log.is_set_up {
      <p class="muted">"Your table needs the miles from Home to Office, before anything else."</p>
    } else if @has_stray {
      <p class="muted">"A stop is at a place that isn't in your table. Change it, or remove it."</p>
    } else {
      <p class="muted">
        "This day has no figures until you give them. Use whole miles by the shortest road. Each is remembered, both ways."
      </p>
      for gap in current.gaps key gap.leg.id() {
        <GiveDistance leg={gap.leg} hint={reason(gap)} on.given={move_on()}/>
      }
    }
  </section>
}

fn reason(gap: Gap) -> Str {
  if gap.is_driven { return "" }
  "You didn't drive this. It's the direct way without your personal stops, which shows how many miles they added."
}

fn move_on() {
  Window.focus(if current.figures is none { "missing" } else { "day-title" })
}
