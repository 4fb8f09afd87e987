import ./helpers { distance }

fn chain() -> Distances {
  Distances().with_all([
    distance(:home, :gym, 9),
    distance(:gym, :cafe, 5),
    distance(:cafe, :gran, 4),
  ])
}

test "a distance is the same both ways, and one that wasn't given isn't guessed" {
  expect chain().get(:gym, :home) == 9 and chain().get(:gym, :gym) == 0
  expect chain().get(:home, :cafe) is none and chain().listed().size == 3
}

test "a direct distance may equal a way round, but not be longer" {
  expect chain().with_all([distance(:home, :gran, 18)]).get(:gran, :home) == 18
  expect chain().with_all([distance(:home, :gran, 19)]) fails ShortCut {
    direct: Leg { from: :home, to: :gran },
    direct_miles: 19,
    via: [:gym, :cafe],
    miles: 18,
  }
}

test "a change that's fine for its own ends can make a short cut between two others" {
  closed = chain().with_all([distance(:home, :gran, 18)])
  expect closed.with_all([distance(:cafe, :gym, 4)]) fails ShortCut { miles: 17, .. }
  expect closed.with_all([distance(:cafe, :gym, 4), distance(:home, :gran, 17)]) succeeds
}

test "the longest distance is checked too" {
  far = Distances().with_all([distance(:home, :gym, 999), distance(:home, :cafe, 997)])
  expect far.with_all([distance(:cafe, :gym, 2)]) succeeds
  expect far.with_all([distance(:cafe, :gym, 1)]) fails ShortCut { miles: 998, .. }
}

// Tries every way that passes no place twice.
fn is_any_way_within(legs: Legs, here: Place, to: Place, passed: [Place], miles: Int) -> Bool {
  if here == to { return miles >= 0 }
  legs.any((leg, length) => {
    leg.from == here
      and not passed.has(leg.to)
      and is_any_way_within(legs, leg.to, to, passed + [here], miles - length)
  })
}

type Corner = Int where 0 <= it < 6
type Short = Int where 1 <= it <= 12

test "a distance is refused just when trying every way finds a short cut" (
  given: List<(Corner, Corner, Short)>,
) {
  corners: List<Place> = [:home, :office, :gym, :cafe, :gran, :school]
  var distances = Distances()
  for (one, other, miles) in given {
    if one == other { continue }
    change = distance(corners[one], corners[other], miles)
    var wanted = copy distances.legs
    for leg in [change.leg, change.leg.reversed()] { wanted[leg] = miles }

    if wanted.any((leg, direct) => is_any_way_within(wanted, leg.from, leg.to, [], direct - 1)) {
      expect distances.with_all([change]) fails ShortCut { .. }
    } else {
      distances = distances.with_all([change])
      expect distances.legs == wanted
    }
  }
}
