// The places that she can choose from, when she's asked where she went.
import icons { Icon }
import widgets/combobox
import ../current
import ../editing
import ../log
import ../rules/day { Source }
import ../rules/places { Place, sample_places }
import ../rules/stops { is_site }
import ./distance_forms { AddPlace, NewPlace, SetUp }
import ./place_icon { PlaceIcon }

const most_tiles = 12
const most_matches = 50

// These are kept outside the view, so that they're still there after a look at another screen.
var is_adding = false
var draft = NewPlace {}

task end_with_the_question {
  restart on current.open_interview

  @is_adding = false
}

table source_label(source: Source) -> Str {
  :own    => "My own places"
  :sample => "The sample county"
}

pub view PlacePicker(here: Place, on.pick: Place) {
  if current.trial is none and current.day.stops.is_empty() { <WhichTable/> }
  if current.day.source == :sample {
    <Tiles places={sample_places.map(place => place)} here={here} on.pick={on.pick(value)}/>
  } else if not log.is_set_up {
    <p class="muted">"Your table starts with Home and Office. How far apart are they?"</p>
    <SetUp on.given={Window.focus("question")}/>
  } else {
    if @is_adding {
      <AddPlace
        draft={edit @draft}
        on.added={on.pick(value)}
        on.cancel={
          @is_adding = false
          Window.focus("question")
        }
      />
    } else {
      <HerPlaces here={here} on.pick={on.pick(value)}/>
    }
  }
}

view WhichTable() {
  <div class="segmented" role="group" aria-label="Which places this day uses">
    for source in [Source.own, :sample] {
      <button
        class="small"
        aria-pressed={current.day.source == source}
        on.click={editing.choose_table(source)}
      >
        {source_label(source)}
      </button>
    }
  </div>
}

// If her places don't all fit, the tiles are for those that she was at last, and then the newest.
fn likeliest(offered: [Place]) -> List<Place> {
  visited = log.book.latest_places()
  ranked = offered.sorted_by(
    place => (is_site(place), visited.find(place) else visited.size, -place.number())
  )
  offered.filter(place => ranked[..min(most_tiles, ranked.size)].has(place))
}

view HerPlaces(here: Place, on.pick: Place) {
  var typed = ""

  live offered = log.names.offered()
  live matches = log.names.search(@typed).filter(place => place != here)

  <combobox.Combobox
    aria-label="Find a place"
    placeholder="Find a place by typing"
    mode={:auto_highlight}
    text={@typed}
    options={@matches[..min(most_matches, @matches.size)]}
    no_options="No other place has that name. You can add it."
    on.input={@typed = value}
    on.pick={on.pick(value)}
  >
    view row(place) { {log.names.label(place)} }
  </combobox.Combobox>
  <Tiles places={likeliest(@offered)} here={here} on.pick={on.pick(value)}/>
  if @offered.size > most_tiles {
    <small class="muted">"Type above to find the other {@offered.size - most_tiles}."</small>
  }
  <button on.click={(@is_adding, @draft) = (true, NewPlace { name: @typed })}>
    <Icon name={icons.plus}/>"Add a place"
  </button>
}

view Tiles(places: List<Place>, here: Place, on.pick: Place) {
  <div class="tiles">
    for place in places key place.number() {
      <button disabled={place == here} on.click={on.pick(place)}>
        <PlaceIcon place={place}/>
        {log.names.label(place)}
      </button>
    }
  </div>
}
