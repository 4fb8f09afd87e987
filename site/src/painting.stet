// Gives each mile of a day a colour, for the pictures.
//
// The policy says how many of a journey's miles are of each kind, and not which ones. So the
// commuting is painted at the end that's home, and the private miles around the first errand.
import ./figures { PricedDrive }
import ./rules/distances { Distances }
import ./rules/journeys { Journey, Split }

pub table Use | label: Str {
  business    | "Business"
  commuting   | "Commuting"
  private     | "Private"
}

pub table miles_of(split: Split, use: Use) -> Int {
  _ | :business  => split.business
  _ | :commuting => split.commuting
  _ | :private   => split.private
}

// One colour for each mile, in the order that they were driven.
pub fn paint_trips(distances: Distances, journeys: [Journey]) -> List<Use> {
  journeys.flat_map(journey => paint_journey(distances, journey))
}

// Her extra miles belong to no journey, so they come after the drive home.
pub fn paint_drive(distances: Distances, drive: PricedDrive) -> List<Use> {
  paint_trips(distances, drive.trips)
    + Use.all.flat_map(use => List.filled(miles_of(drive.extra, use), use))
}

fn paint_journey(distances: Distances, journey: Journey) -> List<Use> {
  business = List.filled(journey.split.business, Use.business)
  commuting = List.filled(journey.split.commuting, Use.commuting)
  direct = if journey.from.role == :home { commuting + business } else { business + commuting }
  errand = journey.errands.first() else return direct

  extra = journey.split.private
  turn_off = (distances.miles(journey.from.place, errand) - extra / 2).clamp(0, direct.size)
  direct[..turn_off] + List.filled(extra, Use.private) + direct[turn_off..]
}

// Miles of one colour in a row, the first of which is at index `start`.
pub data Run { key start: Int, miles: Int, use: Use }

pub fn runs(painted: [Use]) -> List<Run> {
  var found = List<Run>()
  for start, use in painted {
    if edit found.last() is some(last) and last.use == use {
      last.miles += 1
    } else {
      found.push(Run { start, miles: 1, use })
    }
  }

  found
}
