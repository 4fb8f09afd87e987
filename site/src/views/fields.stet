// Number fields with a unit. Each reports a value only once it's complete and within its limits.
import ../rules/day { ExtraMiles, max_extra_miles }
import ../rules/distances { Miles, max_miles }
import ../rules/policy { Rate, YearMiles, max_rate, max_year_miles }
import ./refused_numbers

pub view RateField(label: Str, rate: Rate, on.change: Rate) {
  <NumberField
    label={label}
    unit="p a mile"
    number={rate}
    most={max_rate}
    on.change={on.change(value)}
  />
}

pub view MilesField(label: Str, miles: YearMiles, on.change: YearMiles) {
  <NumberField
    label={label}
    unit="miles"
    number={miles}
    most={max_year_miles}
    on.change={on.change(value)}
  />
}

pub view ExtraMilesField(miles: ExtraMiles, on.change: ExtraMiles) {
  <NumberField
    label="Extra miles"
    unit="miles"
    number={miles}
    most={max_extra_miles}
    on.change={on.change(value)}
  />
}

// A comma is only allowed between thousands, or else 14,5 would be read as 145.
fn read_number(typed: Str) -> Int? {
  number = try typed.replace(",", "").parse_digits(10)
  if typed.has(',') and typed != number.with_commas() { none } else { number }
}

expect read_number("10,000") == 10_000 and read_number("10000") == 10_000

view NumberField(label: Str, unit: Str, number: Int, most: Int, on.change: Int) {
  var is_refused = false

  live advice = "Give a whole number from 0 to {most.with_commas()}."

  task forget_refusal {
    restart on number

    @is_refused = false
  }

  fn submit(typed: Str) {
    if read_number(typed.trim()) is some(given) and given <= most {
      @is_refused = false
      refused_numbers.withdraw(label)
      on.change(given)
    } else {
      @is_refused = true
      refused_numbers.report(label, typed.trim(), @advice)
    }
  }

  <label>
    {label}
    <span class="input">
      <input
        inputmode="numeric"
        aria-label={label}
        value={number.with_commas()}
        on.change={submit(value)}
      />
      <span>{unit}</span>
    </span>
    if @is_refused {
      <small class="danger" role="alert">"That wasn't used. {@advice}"</small>
    }
  </label>
}

pub fn read_distance(typed: Str) -> Miles? { Miles.of(try read_number(typed.trim())) }

// Unlike the others, this is part of a form, and only complains once that has been sent.
pub view DistanceField(
  label: Str,
  typed: Str,
  is_sent: Bool,
  caption: Str? = none,
  hint: Str = "",
  on.input: Text,
  children: view(),
) {
  live is_refused = is_sent and read_distance(typed) is none

  <div class="distance">
    <span class="caption" aria-hidden="true">{caption else label}</span>
    if not hint.is_empty() { <small>{hint}</small> }
    <div class="entry">
      <span class="input">
        <input
          inputmode="numeric"
          autocomplete="off"
          aria-label={label}
          aria-description={hint}
          aria-invalid={@is_refused}
          value={typed}
          on.input={on.input(value)}
        />
        <span>"miles"</span>
      </span>
      children()
    </div>
    if @is_refused {
      <small class="danger" role="alert">"Give a whole number from 1 to {max_miles}."</small>
    }
  </div>
}
