// The places that she can choose from, when she's asked where she went.
import ../current
import ../log
import ../rules/day { Source }
import ../rules/places { Place, sample_places }
import ./distance_forms { SetUp }
import ./place_icon { PlaceIcon }

table source_label(source: Source) -> Str {
  :own    => "My own places"
  :sample => "The sample county"
}

pub view PlacePicker(here: Place, on.pick: Place) {
  if current.trial is none and current.day.stops.is_empty() { <WhichTable/> }
  if current.day.source == :sample {
    <Tiles places={sample_places.map(place => place)} here={here} on.pick={on.pick(value)}/>
  } else if not log.is_set_up {
    <p class="muted">"Your table starts with Home and Office. How far apart are they?"</p>
    <SetUp on.given={Window.focus("question")}/>
  } else {
    <Tiles places={log.names.offered()} here={here} on.pick={on.pick(value)}/>
  }
}

view WhichTable() {
  <div class="segmented" role="group" aria-label="Which places this day uses">
    for source in [Source.own, :sample] {
      <button
        class="small"
        aria-pressed={current.day.source == source}
        on.click={current.choose_table(source)}
      >
        {source_label(source)}
      </button>
    }
  </div>
}

view Tiles(places: List<Place>, here: Place, on.pick: Place) {
  <div class="tiles">
    for place in places key place.number() {
      <button disabled={place == here} on.click={on.pick(place)}>
        <PlaceIcon place={place}/>
        {log.names.label(place)}
      </button>
    }
  </div>
}
