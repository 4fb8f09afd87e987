// Her own table: setting it up, and the list of her places.
import fields
import icons { Icon }
import extra/data_table { column }
import widgets/toasts
import ../log
import ../rules/places { Place }
import ./distance_forms { AddPlace, NewPlace, SetUp }
import ./own_place { OwnPlace }

var opened: Place? = none
var is_adding = false
var draft = NewPlace {}

fn stop_adding() {
  (@is_adding, @draft) = (false, NewPlace {})
  Window.focus("your-places")
}

fn open(place: Place?) {
  @opened = place
  Window.focus(if place is none { "your-places" } else { "own-place" })
}

pub view OwnPlaces() {
  if @opened is some(place) and log.is_set_up and log.names.has(place) {
    <OwnPlace key={place.number()} place={place} on.close={open(none)}/>
  } else {
    <AllPlaces/>
  }
}

view AllPlaces() {
  <section class="panel" aria-labelledby="your-places">
    <header class="row">
      <h2 id="your-places" tabindex="-1">"Your own places"</h2>
      if log.is_set_up and not @is_adding {
        <button class="primary end" on.click={@is_adding = true}>
          <Icon name={icons.plus}/>"Add a place"
        </button>
      }
    </header>
    if not log.is_set_up {
      <p>"To work out a day that you really drove, start a table of your own."</p>
      <SetUp on.given={Window.focus("your-places")}/>
    } else {
      if @is_adding {
        <AddPlace
          draft={edit @draft}
          on.added={
            toasts.show("Added {log.names.label(value)}.", kind: :success)
            stop_adding()
          }
          on.cancel={stop_adding()}
        />
      }
      <p class="muted">
        "These are the miles from Home and from Office. Open a place to see all its distances, or to change it."
      </p>
      <PlaceList/>
    }
  </section>
}

data Row { at: Size, name: Text, from_home: Int, from_office: Int }
Row is fields.Fields

view PlaceList() {
  live listed = log.names.listed()
  live rows = List.filled_by(@listed.size, at => {
    place = @listed[at]
    Row {
      at,
      name: log.names.label(place),
      from_home: log.own_distances.miles(:home, place),
      from_office: log.own_distances.miles(:office, place),
    }
  })

  live columns = [
    column("name", "Place", cell_class: "wrap"),
    column("from_home", "Home", searchable: false),
    column("from_office", "Office", searchable: false),
  ]
  live table = data_table.table(@rows, row => row.name, @columns)

  <data_table.Search table={@table} label="Find a place"/>
  <data_table.Table table={@table} label="Your places" cards={false} class="own-places">
    view cell(row, field) {
      match field {
        "name" => if @listed.get(row.at) is some(place) { <PlaceName place={place}/> }
        "from_home" if row.from_home == 0 => <span class="muted">"–"</span>
        "from_office" if row.from_office == 0 => <span class="muted">"–"</span>
        else => "{@table.cell_text(row, field)}"
      }
    }
  </data_table.Table>
  if @table.page_count > 1 { <data_table.Footer table={@table}/> }
}

view PlaceName(place: Place) {
  <button class="link name" aria-label="Open {log.names.label(place)}" on.click={open(place)}>
    {log.names.label(place)}
  </button>
  if log.names.is_put_away(place) { " " <span class="badge put-away">"Put away"</span> }
}
