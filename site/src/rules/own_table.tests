import ./distances { ShortCut }
import ./helpers { acme, crane, distance, first_changes, nursery }

fn her_table() -> OwnTable {
  var hers = OwnTable()
  for change in first_changes() { hers.change(change) }
  hers
}

test "a place that would be a short cut isn't added" {
  var hers = her_table()
  expect hers.change(:add_place("Dock", 2, 7)) fails ShortCut { miles: 9, direct_miles: 10, .. }
  expect hers == her_table()
  hers.change(:add_place("Dock", 2, 8))
  expect hers.names.label(:own(3)) == "Dock" and hers.distances.get(:own(3), :office) == 8
}

test "giving a distance never replaces one, or joins a place that she doesn't have" {
  var hers = her_table(), blank = OwnTable()
  expect hers.change(:give(distance(acme, :home, 29))) fails OutOfDate {}
  expect hers.change(:give(distance(acme, :own(3), 9))) fails OutOfDate {}
  expect hers.change(:give(distance(acme, :foods, 9))) fails OutOfDate {}
  expect blank.change(:add_place("Acme", 30, 24)) fails OutOfDate {}
}

test "corrections are accepted or refused as a whole, and can be undone" {
  var hers = her_table()
  (from_home, from_office) = (distance(:home, acme, 12), distance(:office, acme, 5))
  expect hers.correct([from_home]) fails ShortCut { .. }
  expect hers.correct([from_office]) fails ShortCut { .. }
  hers.undo(hers.correct([from_home, from_office]))
  expect hers == her_table()
}

test "an Undo is refused after a newer correction, or a distance that rules it out" {
  var hers = her_table()
  first = hers.correct([distance(:home, acme, 29)])
  hers.change(:give(distance(acme, nursery, 26)))
  expect hers.undo(first) fails ShortCut { miles: 29, direct_miles: 30, .. }
  _ = hers.correct([distance(:home, acme, 28)])
  expect hers.undo(first) fails OutOfDate {}
}

test "a saved table reads back, unless it breaks a rule" {
  var hers = her_table()
  hers.change(:give(distance(crane, acme, 9)))
  hers.change(:put_away(1, true))
  saved = json.encode(hers)
  expect json.try_decode<OwnTable>(saved) == hers

  (part, damaged) = each(
    (`"miles":9`, `"miles":1`),
    (`"miles":9`, `"miles":0`),
    ("Crane", "ACME"),
    (`{"own":2}`, `{"own":99999999999}`),
    (`"places":[`, `"places":[{"name":"Dock"},`),
  )
  expect saved.contains(part) and json.try_decode<OwnTable>(saved.replace(part, damaged)) is none
}
