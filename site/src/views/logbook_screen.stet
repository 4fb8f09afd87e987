// A tax year's logged days, and what they come to.
import browser
import icons { Icon }
import time { Date }
import extra/data_table { column }
import ../current
import ../fleet
import ../log
import ../report { Row }
import ../rules/logbook { Entry, tax_year }
import ../screens
import ../switching
import ../words
import ./fields { MilesField }
import ./split { SplitSum }
import ./verdict { Sign }
import ./year { Gauge }

pub view LogbookScreen() {
  var year = tax_year(current.date)

  live years = Set.of(log.book.years() + [@year, tax_year(current.date)]).keys().sorted()
  live priced = log.book.priced_year(fleet.policy, @year)
  live rows = @priced.days.map(day => report.row(log.names, day))

  <div class="stack">
    <header class="row">
      <h2 class="screen-title">"Your logbook"</h2>
      <select aria-label="Tax year" value={edit @year}>
        for listed in @years { <option value={listed}>{words.tax_year(listed)}</option> }
      </select>
      <button
        class="end"
        aria-label="Download CSV"
        disabled={@rows.is_empty()}
        on.click={download(@rows, @year)}
      >
        <Icon name={icons.download}/>"CSV"
      </button>
    </header>
    <section class="panel totals" aria-label="The year's totals">
      <Sign fuel={fleet.policy.fuel} claimed={@priced.claimed} owed={@priced.owed}/>
      <SplitSum split={@priced.split}/>
      if fleet.policy.fuel == :own {
        <div class="threshold">
          <Gauge miles={@priced.closing_miles}/>
          <MilesField
            key={@year}
            label="Earlier business miles, not in your logbook"
            miles={log.book.opening_miles(@year)}
            on.change={log.set_opening_miles(@year, value)}
          />
        </div>
      }
    </section>
    <section class="panel" aria-label="The year's days" tabindex="-1">
      if @rows.is_empty() { <NoDays year={@year}/> } else { <Days rows={@rows}/> }
    </section>
  </div>
}

fn download(rows: [Row], year: Int) {
  name = "mileage-{words.tax_year(year).replace("/", "-")}.csv"
  Files.download(File([report.spreadsheet(rows, fleet.policy.fuel)], name))
}

fn go_to_day() {
  screens.show(:day)
  Window.focus("day-title")
}

view NoDays(year: Int) {
  <div class="empty">
    <p>"Nothing is logged from 6 April {year} to 5 April {year + 1}."</p>
    <button
      class="primary"
      on.click={
        switching.show_own_day()
        go_to_day()
      }
    >
      "Work out my own day"
    </button>
  </div>
}

view Days(rows: List<Row>) {
  live columns = [
    column("date", "Date", cell_class: "card-top"),
    column("route", "Stops", sortable: false, cell_class: "wrap"),
    column("business", "Business"),
    column("commuting", "Commuting"),
    column("private", "Private"),
    column("driven", "Driven"),
    column("year_so_far", "Business this year"),
    column("pence", report.amount_label(fleet.policy.fuel)),
    data_table.actions_column("Actions", width: 96),
  ]
  live table = data_table.table(rows, row => "{row.date}", @columns, default_sort: "-date")

  <data_table.Table table={@table} label="Logged days">
    view cell(row, field) {
      match field {
        "date" => "{words.date(row.date)}"
        "route" => {
          {row.route}
          if log.is_set_up and log.book.day_on(row.date)?.source == :sample {
            " " <span class="badge sample-mark">"Sample"</span>
          }
          <SiteWarnings date={row.date}/>
        }
        "year_so_far" => "{row.year_so_far.with_commas()}"
        "pence" => <strong>{words.pounds(row.pence)}</strong>
        "actions" => <DayButtons date={row.date}/>
        else => "{@table.cell_text(row, field)}"
      }
    }
  </data_table.Table>
  if @table.page_count > 1 { <data_table.Footer table={@table}/> }
}

view SiteWarnings(date: Date) {
  day = log.book.day_on(date) else return

  for last in log.book.no_longer_regular(Entry { date, day }) {
    <small class="warning site-warning">
      <Icon name={icons.triangle_alert}/>
      " {log.names.label(last.site)} was regular on {words.date(last.date)}"
    </small>
  }
}

view DayButtons(date: Date) {
  <span class="day-buttons">
    <button
      class="ghost icon small"
      aria-label="Open {words.date(date)}"
      data-tip="Open"
      on.click={
        switching.open_logged_day(date)
        go_to_day()
      }
    >
      <Icon name={icons.pencil}/>
    </button>
    <button
      class="ghost icon small"
      aria-label="Remove {words.date(date)}"
      data-tip="Remove"
      on.click={log.remove(date)}
    >
      <Icon name={icons.trash_2}/>
    </button>
  </span>
}
