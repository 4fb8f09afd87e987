// A day's stops, in order, its extra miles, and the changes that can be made to them.
import json { Json }
import ./places { Place }
import ./stops { Attendance, Reason, Stop }

// Which table a day's places and distances come from.
pub type Source = sample | own

pub const max_extra_miles = 999

// What she drove beyond the table's distances, as when a road was closed.
pub type ExtraMiles = Int where 0 <= it <= max_extra_miles

pub type Day {
  pub readonly stops: List<Stop> = [],
  pub readonly source: Source = :sample,
  pub readonly extra_miles: ExtraMiles = 0,
}
  claim if @stops.is_empty() { @extra_miles == 0 }
  // A site can't be a regular workplace at one stop and a temporary one at another.
  // allow(slow-guard): a day has a handful of stops.
  claim every one in @stops {
    every other in @stops { agree(one, other) }
  }
  // allow(slow-guard): a day has a handful of stops.
  claim every later in 0..@stops.size {
    every earlier in 0..later { @stops[earlier].id != @stops[later].id }
  }

pub Day is Json

fn is_work_at(stop: Stop, place: Place) -> Bool { stop.reason.is_work and stop.place == place }

fn agree(one: Stop, other: Stop) -> Bool {
  one.attendance == other.attendance or not (one.reason.is_work and is_work_at(other, one.place))
}

// This says what `agree` is for, without relying on it.
pub proof fn a_place_has_one_standing(day: Day, one: Stop, other: Stop) {
  require day.stops.has(one) and day.stops.has(other) and one.place == other.place
  claim not (one.role() == :regular and other.role() == :temporary)
}

pub fn Day.new(source: Source = :sample) -> Day { Day { source } }

// What she has already said today about how much she works at a place.
pub fn Day.attendance_at(self, place: Place) -> Attendance? {
  claim (result is none) == every stop in @stops { stop.place != place or not stop.reason.is_work }
  claim every stop in @stops {
    if stop.place == place and stop.reason.is_work { result == stop.attendance }
  }

  @stops.first_where(stop => is_work_at(stop, place))?.attendance
}

// A stop that's answered again gets a new id, which doesn't make it a different day.
pub fn Day.has_same_answers(self, other: Day) -> Bool {
  claim result
    == (@source == other.source
      and @extra_miles == other.extra_miles
      and @stops.size == other.stops.size
      and every at, stop in @stops {
        same = other.stops[at]
        stop.place == same.place
          and stop.reason == same.reason
          and stop.attendance == same.attendance
      })

  @extra_miles == other.extra_miles and @has_same_stops(other)
}

pub fn Day.has_same_stops(self, other: Day) -> Bool {
  @source == other.source and @stops.map(without_id) == other.stops.map(without_id)
}

fn without_id(stop: Stop) -> Stop { Stop { ..stop, id: 0 } }

// Where she is just before the stop at this position.
pub fn Day.place_before(self, at: Size) -> Place {
  if at == 0 { :home } else { @stops[at - 1].place }
}

// An answer about a site also applies to the day's other work there.
pub fn Day.insert(
  edit self,
  at: Size,
  place: Place,
  reason: Reason,
  attendance: Attendance = :occasional,
) {
  require at <= @stops.size
  claim @source == old @source and @extra_miles == old @extra_miles
  claim @stops[at].place == place
    and @stops[at].reason == reason
    and @stops[at].attendance == attendance

  // A personal stop changes nothing else, so `an_errand_never_pays` applies to it.
  claim if not reason.is_work { @stops.without(at) == old @stops }

  // A work stop changes only what was said about the other work at its place.
  claim if reason.is_work {
    @stops.without(at) == (old @stops).map(other => {
      if other.place == place and other.reason.is_work {
        Stop { ..other, attendance }
      } else {
        other
      }
    })
  }

  stop = Stop { id: unused_id(@stops), place, reason, attendance }
  @stops =
    @stops.map(other => if agree(stop, other) { other } else { Stop { ..other, attendance } })
  @stops.insert(at, stop)
}

fn unused_id(stops: [Stop]) -> Int {
  claim every stop in stops { stop.id < result }

  (stops.map(stop => stop.id).max() else 0) + 1
}

pub fn Day.remove(edit self, at: Size) {
  require at < @stops.size
  claim @stops == (old @stops).without(at)
  claim @extra_miles == if @stops.is_empty() { 0 } else { old @extra_miles }

  @stops.remove(at)
  @extra_miles = extra_miles_with(@stops, @extra_miles)
}

// What the day's extra miles would be if it had only these stops.
pub fn extra_miles_with(stops: [Stop], extra_miles: ExtraMiles) -> ExtraMiles {
  if stops.is_empty() { 0 } else { extra_miles }
}

pub fn Day.move(edit self, from: Size, to: Size) {
  require from < @stops.size and to < @stops.size
  claim @stops[to] == old @stops[from] and @stops.without(to) == (old @stops).without(from)
  claim @extra_miles == old @extra_miles

  stop = @stops.remove(from)
  @stops.insert(to, stop)
}

pub fn Day.set_extra_miles(edit self, miles: ExtraMiles) {
  require not @stops.is_empty()
  claim @extra_miles == miles and @stops == old @stops and @source == old @source

  @extra_miles = miles
}

test "a new answer about a site applies to the earlier visit too" {
  var day = Day()
  day.insert(0, :pumps, :job)
  day.insert(1, :foods, :job)
  day.insert(2, :pumps, :delivery, attendance: :long_posting)
  expect day.stops.map(stop => stop.role()) == [:regular, :temporary, :regular]
}

test "an errand at a site says nothing about the work there" {
  var day = Day()
  day.insert(0, :pumps, :errand)
  expect day.attendance_at(:pumps) is none
  day.insert(1, :pumps, :job, attendance: :long_posting)
  day.insert(2, :pumps, :errand)
  expect day.attendance_at(:pumps) == :long_posting
}

test "a saved day reads back, unless it contradicts itself" {
  var day = Day()
  day.insert(0, :pumps, :job, attendance: :long_posting)
  day.insert(1, :pumps, :job, attendance: :long_posting)
  expect json.try_decode<Day>(json.encode(day)) == day

  day.stops[0].attendance = :occasional
  expect json.try_decode<Day>(json.encode(day)) is none
}

test "extra miles stay while the day has a stop, and go with its last" {
  var day = Day()
  day.insert(0, :pumps, :job)
  day.set_extra_miles(4)
  day.insert(1, :gym, :errand)
  day.move(0, 1)
  day.remove(1)
  expect day.extra_miles == 4
  day.remove(0)
  expect day == Day()
}

test "an old saved day has no extra miles, and an impossible figure isn't read" {
  stops = `"stops":[{"id":1,"place":"foods","reason":"job"}]`
  expect json.try_decode<Day>("\{{stops}\}")?.extra_miles == 0
  expect json.try_decode<Day>("\{{stops},\"extra_miles\":999\}")?.extra_miles == 999
  expect json.try_decode<Day>("\{{stops},\"extra_miles\":{each(-1, 1000)}\}") is none
  expect json.try_decode<Day>(`{"stops":[],"extra_miles":4}`) is none
}
