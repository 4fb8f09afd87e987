// Short ways to write a stop. The sums don't look at a stop's id.
import ./places { Place }
import ./stops { Stop }

pub fn work(place: Place) -> Stop { Stop { id: 0, place, reason: :job } }

pub fn regular(place: Place) -> Stop { Stop { ..work(place), attendance: :long_posting } }

pub fn errand(place: Place) -> Stop { Stop { id: 0, place, reason: :errand } }

// The sales engineer's day: 21 + 12 + 8 + 13 miles as driven, and 21 + 15 + 13 without the school.
pub fn school_run() -> List<Stop> { [work(:pumps), errand(:school), work(:office)] }
