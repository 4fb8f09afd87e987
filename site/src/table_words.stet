// The sentences about her own table.
import ./rules/distances { Distance, Leg, ShortCut }
import ./rules/names { NameProblem, Names, max_name_size }
import ./rules/own_table { TableRefusal }
import ./words

pub fn leg(names: Names, named: Leg) -> Text {
  "{names.label(named.from)} to {names.label(named.to)}"
}

pub fn corrected(names: Names, distances: [Distance]) -> Text {
  what = if distances is [only] { leg(names, only.leg) } else { "{distances.size} distances" }
  "Corrected {what}."
}

pub fn refusal(names: Names, refused: TableRefusal) -> Text {
  match refused {
    :name(problem) => name_problem(names, problem)
    :short_cut(found) => short_cut(names, found)
    :out_of_date => "Your table has been changed in the meantime."
  }
}

fn name_problem(names: Names, problem: NameProblem) -> Text {
  match problem {
    :blank => "Give the place a name."
    :too_long => "A name can have {max_name_size} characters at most."
    :taken(other) if names.is_put_away(other) => "You already have a place called {names.label(other)}. It's put away, and you can bring it back under Distances."
    :taken(other) => "You already have a place called {names.label(other)}."
  }
}

fn short_cut(names: Names, found: ShortCut) -> Text {
  via = words.in_a_list(found.via.map(place => names.label(place)))
  "That would make a short cut. {leg(names, found.direct)} would be {words.miles(found.miles)} by way of {via}, but {words.miles(found.direct_miles)} direct."
}
