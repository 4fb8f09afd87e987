// A year of the logbook as rows, for its table and for a spreadsheet.
import csv
import fields
import time { Date }
import ./rules/day { Source }
import ./rules/logbook { PricedDay }
import ./rules/money { priced_by_the_mile }
import ./rules/names { Names }
import ./rules/policy { Fuel }
import ./words

type Pounds = Decimal(2)

// `pence` is what's claimed or what's owed, according to the policy.
pub data Row {
  date: Date,
  route: Text,
  business: Int,
  commuting: Int,
  private: Int,
  driven: Int,
  year_so_far: Int,
  pence: Int,
  extra_miles: Int,
  source: Source,
}

pub Row is fields.Fields

pub fn row(names: Names, day: PricedDay) -> Row {
  claim result.business + result.commuting + result.private == result.driven
  claim result.pence == match day.statement.policy.fuel {
    :own => priced_by_the_mile(
      day.statement.policy,
      result.year_so_far - result.business,
      result.business,
    )
    :card => (result.driven - result.business) * day.statement.policy.private_rate
  }

  split = day.statement.split
  Row {
    date: day.entry.date,
    route: words.route(names, day.entry.day.stops),
    business: split.business,
    commuting: split.commuting,
    private: split.private,
    driven: split.total(),
    year_so_far: day.statement.miles_before + split.business,
    pence: day.statement.claimed + day.statement.owed,
    extra_miles: day.entry.day.extra_miles,
    source: day.entry.day.source,
  }
}

pub table amount_label(fuel: Fuel) -> Str {
  :own  => "Claim"
  :card => "Owed"
}

table source_label(source: Source) -> Str {
  :own    => "Own"
  :sample => "Sample"
}

pub fn spreadsheet(rows: [Row], fuel: Fuel) -> Text {
  var out = csv.Writer.for_people(',')
  out.write_row([
    "Date", "Stops", "Business miles", "Commuting miles", "Private miles", "Miles driven",
    "Business miles this year", "{amount_label(fuel)} (£)", "Extra miles", "Table",
  ])
  for day in rows {
    out.write_cell("{day.date}")
    out.write_cell(day.route)
    for miles in [day.business, day.commuting, day.private, day.driven, day.year_so_far] {
      out.write_cell("{miles}")
    }

    out.write_cell(Pounds.units(day.pence).text())
    out.write_cell("{day.extra_miles}")
    out.write_cell(source_label(day.source))
    out.end_row()
  }

  // Excel needs this mark, to read the file as UTF-8.
  "\u{feff}{out.take_text()}"
}
