// What the driver says about one stop, and what that makes it.
import json { Json }
import ./places { Place }

pub table Reason | is_work: Bool {
  job            | true
  delivery       | true
  called_out     | true
  family         | false
  errand         | false
}

// Every other claim takes its idea of a personal stop from that table, so this holds it in place.
claim every reason: Reason { reason.is_work == (reason is not (:family | :errand)) }

// How much she works at a site. A posting is two days a week or more, and a long one has lasted, or
// is expected to last, for more than 24 months.
pub type Attendance = occasional | short_posting | long_posting

pub data Stop { key id: Int, place: Place, reason: Reason, attendance: Attendance = :occasional }
pub Stop is Json

// What a stop counts as. A day starts and ends with the role `home`, and so does a call-out.
pub type Role = home | regular | temporary | personal

pub fn Stop.role(self) -> Role {
  claim (result == :personal) == not @reason.is_work
  claim (result == :home) == (@reason.is_work and @place == :home)

  // The office is always a regular workplace, and a site is one only on a long posting.
  claim (result == :regular)
    == (@reason.is_work
      and (@place == :office or (@place != :home and @attendance == :long_posting)))

  role_of(@reason.is_work, @place, @attendance)
}

table role_of(is_work: Bool, place: Place, attendance: Attendance) -> Role {
  false | _       | _             => :personal
  _     | :home   | _             => :home
  _     | :office | _             => :regular
  _     | _       | :long_posting => :regular
  _     | _       | _             => :temporary
}

// Whether it matters how much she works at this place. Home and the office are what they are.
pub fn is_site(place: Place) -> Bool { place != :home and place != :office }

// The same day without its personal stops.
pub fn work_in(stops: [Stop]) -> List<Stop> { stops.filter(stop => stop.reason.is_work) }

test "a site becomes a regular workplace only on a long posting" {
  visit = Stop { id: 1, place: :pumps, reason: :job }
  expect visit.role() == :temporary
  expect Stop { ..visit, attendance: :short_posting }.role() == :temporary
  expect Stop { ..visit, attendance: :long_posting }.role() == :regular
}

test "the reason decides whether a stop is personal, and not the place" {
  expect Stop { id: 1, place: :school, reason: :job }.role() == :temporary
  expect Stop { id: 1, place: :office, reason: :errand }.role() == :personal
  expect Stop { id: 1, place: :office, reason: :delivery }.role() == :regular
  expect Stop { id: 1, place: :home, reason: :errand }.role() == :personal
  expect Stop { id: 1, place: :home, reason: :called_out }.role() == :home
}
