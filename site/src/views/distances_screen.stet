// The two tables of distances that every figure comes from.
import fields
import extra/data_table
import ../rules/places { Place, miles_between, sample_label, sample_places }
import ./own_places { OwnPlaces }
import ./place_icon { PlaceIcon }

data Row { from: Place }
Row is fields.Fields

pub view DistancesScreen() {
  live columns = [data_table.column("from", "From", sortable: false)] + sample_places.map(
    to => data_table.column("{to.number()}", sample_label(to), numeric: true, has_data: false)
  )
  live table = data_table.table(
    sample_places.map(from => Row { from }),
    row => "{row.from.number()}",
    @columns,
  )

  <div class="stack">
    <header>
      <h2 class="screen-title">"Distances"</h2>
      <p class="muted">
        "These are whole miles by the shortest road, so no detour is ever a short cut."
      </p>
    </header>
    <OwnPlaces/>
    <div class="panel">
      <h2>"The sample county"</h2>
      <data_table.Table table={@table} label="Miles between places" cards={false} class="pin-first">
        view cell(row, field) {
          match field.to_int().map(at => sample_places[at]) {
            none => <strong class="place">
              <PlaceIcon place={row.from}/>{sample_label(row.from)}
            </strong>
            some(to) if to == row.from => <span class="muted">"–"</span>
            some(to) => "{miles_between(row.from, to)}"
          }
        }
      </data_table.Table>
    </div>
  </div>
}
