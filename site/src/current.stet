// The day that's on the screen, and what it comes to.
import ./examples { Example }
import ./rules/journeys
import ./rules/money
import ./rules/policy { Fuel, Policy }

pub var policy = Policy {}

pub live example = Example.school_run
pub live day = @example.day()
pub live miles_before = @example.miles_before
pub live statement = money.statement(@policy, @miles_before, @day.stops)

// Two stops in a row at one place make a journey of no miles, which needs no explaining.
pub live trips = journeys.journeys(@policy.deduction, @day.stops).filter(it => it.split.total() > 0)

pub fn set_fuel(fuel: Fuel) { @policy.fuel = fuel }
