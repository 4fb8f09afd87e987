// The fleet policy. The defaults are a made-up sample, and the driver can change them.
import json { Json }

// A driver who buys her own fuel claims for her business miles. One who has a company fuel card
// pays back the rest.
pub type Fuel = own | card

// What counts as commuting, in a journey between home and a temporary workplace.
pub type Deduction = usual_commute | beyond_office | nothing

// The upper limits are far beyond any real policy. They catch a slip of the finger, and keep the
// sums from overflowing.
pub const max_rate = 999
pub const max_year_miles = 999_999

pub type Rate = Int where 0 <= it <= max_rate
pub type YearMiles = Int where 0 <= it <= max_year_miles

// The rates are in pence a mile.
pub data Policy {
  fuel: Fuel = :own,
  deduction: Deduction = :usual_commute,
  threshold: YearMiles = 10_000,
  first_rate: Rate = 18,
  later_rate: Rate = 12,
  private_rate: Rate = 15,
}

pub Policy is Json
