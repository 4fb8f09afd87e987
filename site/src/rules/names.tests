fn named(all: [Str]) -> Names {
  var names = Names()
  for name in all { _ = names.add(name) }
  names
}

test "a name is kept as it was typed, without the spaces at its ends" {
  expect named(["\u{a0} Dock  yard "]).label(:own(0)) == "Dock  yard"
  expect named(["é".repeat(40)]).count() == 1
}

test "a name that's blank, too long or taken is refused" {
  var names = named(["Acme", "Café"])
  expect names.add(" ") fails :blank
  expect names.add("x".repeat(41)) fails :too_long
  expect names.add(" acme ") fails :taken(:own(0))
  expect names.add("CAFÉ") fails :taken(:own(1))
  expect names.add("HOME") fails :taken(:home)
  expect names.add("office") fails :taken(:office)
  expect names.add("Kestrel Foods") == :own(2)
}

test "a place can take its own name with other capitals, but not another's" {
  var names = named(["Acme", "Crane"])
  names.set_put_away(0, true)
  names.rename(0, "ACME")
  expect names.rename(1, "acme") fails :taken(:own(0))
  expect names.label(:own(0)) == "ACME" and names.is_put_away(:own(0))
}

test "a search finds part of a name, and leaves out a place that's put away" {
  var names = named(["West Dock", "Docklands", "dock", "Elm", "Old Dock"])
  names.set_put_away(4, true)
  expect names.search(" DOCK").map(it => names.label(it)) == ["dock", "Docklands", "West Dock"]
  expect names.search("").size == 6 and names.listed().size == 7
}
