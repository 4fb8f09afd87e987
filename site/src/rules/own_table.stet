// Her own table, which is her places and the distances that she has given between them.
import json { Json }
import ./distances { Distance, Distances, Leg, Miles, ShortCut }
import ./names { NameProblem, Names }
import ./places { Place }

pub type OwnTable {
  pub readonly names: Names = Names(),
  pub readonly distances: Distances = Distances(),
}
  // Each place comes with the distances that a commuting deduction could need.
  claim every at in 0..@names.count() { is_anchored(@distances, :own(at)) }
  claim every from: Place {
    every to: Place {
      from == to or not @distances.knows(from, to) or @names.has(from)
    }
  }

fn is_anchored(distances: Distances, place: Place) -> Bool {
  distances.knows(:home, :office)
    and distances.knows(:home, place)
    and distances.knows(:office, place)
}

pub fn OwnTable.new() -> OwnTable { OwnTable {} }

// She sets it up by giving its first distance, which is her usual commute.
pub fn OwnTable.is_set_up(self) -> Bool { @distances.knows(:home, :office) }

// The changes that leave every distance that she has given as it is.
pub type TableChange =
  | give(Distance)
  | add_place(name: Text, from_home: Miles, from_office: Miles)
  | rename(at: Size, name: Text)
  | put_away(at: Size, is_put_away: Bool)

// What she asked for no longer fits the table, as when another tab has just changed it.
pub data OutOfDate {}

// Any of the reasons that a change or a correction is refused.
pub type TableRefusal = name(NameProblem) | short_cut(ShortCut) | out_of_date

pub fn OwnTable.change(edit self, change: TableChange) {
  claim if fails { identical(self, old self) }
  claim @distances.agrees_with(old @distances) and @names.count() >= old @names.count()
  claim if succeeds and change is :give(given) {
    @distances.is_changed_from(old @distances, [given])
  }

  claim if succeeds and change is :add_place(_, from_home, from_office) {
    added = Place.own(old @names.count())
    @distances.get(:home, added) == from_home and @distances.get(:office, added) == from_office
  }

  match change {
    :give(given) => {
      is_known = @distances.knows(given.leg.from, given.leg.to)
      if is_known or not joins(@names, given.leg) { fail OutOfDate {} }
      @distances = @distances.with_all([given])
    }
    :add_place(name, from_home, from_office) => {
      if not @is_set_up() { fail OutOfDate {} }
      var names = copy @names
      place = names.add(name)
      distances = @distances.with_all([
        Distance { leg: Leg { from: :home, to: place }, miles: from_home },
        Distance { leg: Leg { from: :office, to: place }, miles: from_office },
      ])
      (@names, @distances) = (names, distances)
    }
    :rename(at, name) => @names.rename(at, name)
    :put_away(at, is_put_away) => @names.set_put_away(at, is_put_away)
  }
}

fn joins(names: Names, leg: Leg) -> Bool { names.has(leg.from) and names.has(leg.to) }

// What a correction did, which is enough to take it back.
pub data Correction { before: List<Distance>, after: List<Distance> }

pub fn OwnTable.correct(edit self, corrected: [Distance]) -> Correction {
  claim if fails { identical(self, old self) }
  claim if succeeds { @distances.is_changed_from(old @distances, corrected) }
  claim @distances.has_same_legs(old @distances) and identical(@names, old @names)

  if corrected.any(it => not @distances.knows(it.leg.from, it.leg.to)) { fail OutOfDate {} }
  before = corrected.map(it => Distance { ..it, miles: @distances.miles(it.leg.from, it.leg.to) })
  @distances = @distances.with_all(corrected)
  Correction { before, after: corrected }
}

// This is a correction too, so it's refused if a distance that's been given since rules it out.
pub fn OwnTable.undo(edit self, correction: Correction) {
  claim if fails { identical(self, old self) }
  claim if succeeds {
    @distances.is_changed_from(old @distances, correction.before)
  }

  claim @distances.has_same_legs(old @distances) and identical(@names, old @names)

  // A newer correction stands.
  if correction.after.any(it => @distances.get(it.leg.from, it.leg.to) != it.miles) {
    fail OutOfDate {}
  }

  _ = @correct(correction.before)
}

data SavedPlace { name: Text, is_put_away: Bool = false }
data SavedTable { places: List<SavedPlace>, distances: List<Distance> }
pub SavedTable is Json

// A saved table has to pass the same rules as one that's typed in.
pub OwnTable is StandIn {
  fn stand_in(self) -> SavedTable {
    places = List.filled_by(@names.count(), at => {
      SavedPlace { name: @names.label(:own(at)), is_put_away: @names.is_put_away(:own(at)) }
    })

    SavedTable { places, distances: @distances.listed() }
  }

  fn from_stand_in(take saved: SavedTable) -> OwnTable? {
    var names = Names()
    for at, place in saved.places {
      _ = names.add(place.name) catch _ { return none }
      names.set_put_away(at, place.is_put_away)
    }

    if not saved.distances.all(it => joins(names, it.leg)) { return none }
    distances = Distances().with_all(saved.distances) catch _ { return none }
    for at in 0..names.count() {
      if not is_anchored(distances, :own(at)) { return none }
    }

    OwnTable { names, distances }
  }
}
