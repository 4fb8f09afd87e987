// A place on the map, which is a button.
import ../current
import ../rules/places { Place, sample_label }
import ../rules/stops { Role, Stop }
import ../views/place_icon { PlaceIcon }
import ./geometry { position }

// The numbers of the stops at a place, counted as they are in the list.
fn stop_numbers(place: Place, shown: [Stop]) -> List<Text> {
  var numbers = List<Text>()
  for at, stop in current.day.stops {
    if stop.place == place and shown.has(stop) { numbers.push("{at + 1}") }
  }

  numbers
}

pub view Marker(place: Place, stops: [Stop], on.click) {
  live here = stops.filter(stop => stop.place == place)

  // A place that was visited for work and for an errand takes the colour of the work.
  live role: Role? = if place == :home {
    Role.home
  } else {
    @here.min_by(stop => not stop.reason.is_work)?.role()
  }

  live numbers = stop_numbers(place, stops)

  <button
    class="plain marker role-{@role?.name else "none"}"
    class.asked-about={current.open_interview?.place() == place}
    class.near-top={position(place).y < 100.0}
    aria-label="{sample_label(place)} on the map"
    style.left="{100.0 * position(place).x / geometry.width}%"
    style.top="{100.0 * position(place).y / geometry.height}%"
    on.click={on.click()}
  >
    <span class="disc"><PlaceIcon place={place}/></span>
    if not @numbers.is_empty() { <span class="stop-number">{@numbers.join(", ")}</span> }
    <span class="name">{sample_label(place)}</span>
  </button>
}
